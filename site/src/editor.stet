// What's selected and what the pointer is doing. Nothing reaches the saved plan until a gesture
// ends.
import ./arrange
import ./gesture { Gesture, Point }
import ./grid { Direction }
import ./office
import ./piece { Piece }
import ./plan { Plan, Refusal }
import ./survey { survey }

pub var gesture: Gesture? = none

// The selection is kept by value, so it lapses when an undo or another tab moves that piece.
var chosen: Piece? = none

// Why the last change was refused.
var last_refusal: Refusal? = none

// The plan as it would be if the gesture ended now.
data Preview { plan: Plan, selected: Piece?, refusal: Refusal? = none }

live preview = preview_of(office.current, @gesture, @chosen)
live shown_plan = @preview.plan

pub live shown = survey(@shown_plan)
pub live selected = @preview.selected
pub live refusal = if @gesture is none { @last_refusal } else { @preview.refusal }

fn preview_of(plan: Plan, pending: Gesture?, choice: Piece?) -> Preview {
  still_there = plan.pieces.first_where(piece => piece == choice)
  under_way = pending else return Preview { plan, selected: still_there }
  var changed = copy plan
  placed = under_way.apply(edit changed) catch reason {
    return Preview { plan, selected: still_there, refusal: reason }
  }

  Preview { plan: changed, selected: placed }
}

pub fn select(piece: Piece?) {
  @chosen = piece
  @last_refusal = none
}

pub fn press(point: Point) {
  plan = office.current
  select(plan.index_at(point.square_in(plan.room)).map(index => plan.pieces[index]))
  @gesture = Gesture { task: :move(@chosen else return), from: point, to: point }
}

pub fn drag_to(point: Point) {
  if edit @gesture is some(under_way) { under_way.to = point }
}

pub fn release() {
  if @gesture is none { return }
  outcome = copy @preview
  @gesture = none
  office.commit(outcome.plan)
  select(outcome.selected)
  @last_refusal = outcome.refusal
}

pub fn cancel() { @gesture = none }

pub fn nudge(direction: Direction) {
  change_selected((plan, index) => arrange.nudge_piece(edit plan, index, direction))
}

pub fn turn() {
  change_selected((plan, index) => arrange.turn_piece(edit plan, index))
}

pub fn remove() {
  change_selected((plan, index) => {
    plan.remove(index)
    none
  })
}

fn change_selected(change: fn(edit Plan, Size) -> Piece? fails Refusal) {
  cancel()
  index = office.current.pieces.find(@chosen else return) else return
  var plan = copy office.current
  placed = change(edit plan, index) catch reason {
    @last_refusal = reason
    return
  }

  office.commit(plan)
  select(placed)
}

pub fn undo() {
  cancel()
  select(none)
  office.step_back()
}

pub fn redo() {
  cancel()
  select(none)
  office.step_forward()
}

// The tool in hand, what's selected and what the pointer is doing. Every change to the plan is made
// through here, and a gesture's isn't saved until it ends.
import ./arrange
import ./gesture { Gesture, Point, Task }
import ./grid { Direction }
import ./office
import ./piece { Kind, Piece }
import ./plan { Plan, Refusal }
import ./survey { survey }

pub type Tool = move | partition | plumbing | add(Kind)

pub var tool = Tool.move
pub var gesture: Gesture? = none

// Where the pointer rests. The arrow keys move it too, so that every tool works without a mouse.
pub var pointer: Point? = none

var new_facing = Direction.south

// The gesture that's under way, or else the one that a click would make.
pub live aim = if @gesture is none and @pointer is some(point) and @tool != :move {
  gesture_at(point)
} else {
  @gesture
}

// The selection is kept by value, so it lapses when an undo or another tab moves that piece.
var chosen: Piece? = none

// Why the last change was refused.
var last_refusal: Refusal? = none

// The plan as it would be if the gesture ended now.
data Preview { plan: Plan, selected: Piece?, refusal: Refusal? = none }

live preview = preview_of(office.current, @gesture, @chosen)
live shown_plan = @preview.plan

pub live shown = survey(@shown_plan)
pub live selected = @preview.selected
pub live selected_chair = if @selected?.kind == :chair { @selected } else { none }
pub live refusal = if @gesture is none { @last_refusal } else { @preview.refusal }

fn preview_of(plan: Plan, pending: Gesture?, choice: Piece?) -> Preview {
  still_there = plan.pieces.first_where(piece => piece == choice)
  under_way = pending else return Preview { plan, selected: still_there }
  var changed = copy plan
  placed = under_way.apply(edit changed) catch reason {
    return Preview { plan, selected: still_there, refusal: reason }
  }

  Preview { plan: changed, selected: placed }
}

pub fn select(piece: Piece?) {
  @chosen = piece
  @last_refusal = none
}

pub fn choose_tool(next: Tool) {
  cancel()
  select(none)
  @tool = next
}

fn gesture_at(point: Point) -> Gesture? {
  plan = office.current
  task: Task = match @tool {
    :move => :move(plan.pieces[try plan.index_at(point.square_in(plan.room))])
    :partition => :partition
    :plumbing => :plumbing
    :add(kind) => :add(kind, @new_facing)
  }

  Gesture { task, from: point, to: point }
}

pub fn press(point: Point) {
  @gesture = gesture_at(point)
  select(if @gesture?.task is some(:move(piece)) { piece } else { none })
}

pub fn point_at(point: Point?) {
  @pointer = point
  if edit @gesture is some(under_way) and point is some(to) { under_way.to = to }
}

pub fn release() {
  if @gesture is none { return }
  outcome = copy @preview
  @gesture = none
  office.commit(outcome.plan)
  select(outcome.selected)
  @last_refusal = outcome.refusal

  // Worktops are laid in rows, so that tool stays in hand.
  if @tool is :add(kind) and outcome.refusal is none {
    if kind == :worktop { select(none) } else { @tool = :move }
  }
}

pub fn cancel() { @gesture = none }

// Escape gives up a drag, or else the tool and the selection.
pub fn escape() {
  if @gesture is none { choose_tool(:move) } else { cancel() }
}

pub fn nudge(direction: Direction) {
  if @tool == :move {
    change_selected((plan, index) => arrange.nudge_piece(edit plan, index, direction))
  } else {
    point_at((@pointer else Point { x: 0.5, y: 0.5 }).stepped(direction, office.current.room))
  }
}

pub fn click_at_pointer() {
  if @tool == :move or @gesture is not none { return }
  press(@pointer else return)
  release()
}

pub fn turn() {
  if @tool is :add(_) {
    @new_facing = @new_facing.clockwise()
  } else {
    change_selected((plan, index) => arrange.turn_piece(edit plan, index))
  }
}

pub fn remove() {
  change_selected((plan, index) => {
    plan.remove(index)
    none
  })
}

pub fn toggle_pin() {
  change_selected((plan, index) => {
    plan.toggle_pin(index)
    plan.pieces[index]
  })
}

fn change_selected(change: fn(edit Plan, Size) -> Piece? fails Refusal) {
  cancel()
  index = office.current.pieces.find(@chosen else return) else return
  var plan = copy office.current
  placed = change(edit plan, index) catch reason {
    @last_refusal = reason
    return
  }

  office.commit(plan)
  select(placed)
}

// This moves nothing on the floor, so the tool stays in hand and the selection stays too.
pub fn set_sterilizer_plumbed(is_plumbed: Bool) {
  var plan = copy office.current
  plan.set_sterilizer_plumbed(is_plumbed)
  office.commit(plan)
}

pub fn undo() {
  cancel()
  select(none)
  office.step_back()
}

pub fn redo() {
  cancel()
  select(none)
  office.step_forward()
}

// Puts a whole plan in place of this one, as `office.commit` does, and returns true if the plan has
// changed. The tool and the selection were meant for the old plan, so they're let go.
pub fn adopt(plan: Plan, is_replacement: Bool = false) -> ignorable Bool {
  choose_tool(:move)
  office.commit(plan, is_replacement: is_replacement)
}

// The plan that can be edited: a drawing, with a button laid over each piece.
import icons { Icon }
import ./drawing { Drawing, Spotlight }
import ./editor
import ./furniture { Furniture }
import ./gesture { Gesture, Point }
import ./grid { Direction, meters }
import ./office
import ./piece { Piece }
import ./plan { Room }
import ./playback { Travelers }
import ./shapes { side }
import ./wording

pub view Board(spotlight: Spotlight) {
  // A second finger mustn't take over the first one's drag.
  var pointer_id = 0
  var is_enlarged = false

  live plan = editor.shown.plan
  live room = @plan.room

  <button class="small narrow-only screen-only enlarge" on.click={@is_enlarged = not @is_enlarged}>
    if @is_enlarged {
      <Icon name={icons.zoom_out}/>"Show the whole floor"
    } else {
      <Icon name={icons.zoom_in}/>"Enlarge the floor"
    }
  </button>
  <div class="viewport">
    <div
      class="plan-sheet"
      class.enlarged={@is_enlarged}
      style.--columns={@room.columns}
      style.--rows={@room.rows}
    >
      <span class="measure across">{meters(@room.columns)}</span>
      <span class="measure down">{meters(@room.rows)}</span>
      <div
        id="surface"
        class.drawing-tool={editor.tool != :move}
        tabindex="0"
        role="application"
        aria-label="Floor"
        aria-describedby="hint"
        on.pointerdown={
          if event.button != 0 or editor.gesture is not none { return }
          @pointer_id = event.id
          editor.press(point_of(event, @room))
        }
        on.pointermove={
          if editor.gesture is none or event.id == @pointer_id {
            editor.point_at(point_of(event, @room))
          }
        }
        on.pointerleave={editor.point_at(none)}
        on.keydown.enter={editor.click_at_pointer()}
        on.pointerup={if event.id == @pointer_id { editor.release() }}
        on.pointercancel={if event.id == @pointer_id { editor.cancel() }}
        on.keydown={
          direction = direction_of(event.key) else return
          event.prevent_default()
          editor.nudge(direction)
        }
      >
        <Drawing
          survey={editor.shown}
          label="Floor plan"
          spotlight={Spotlight { ..spotlight, chair: editor.selected_chair }}
        />
        <svg
          class="overlay screen-only"
          viewBox="0 0 {@room.columns * side} {@room.rows * side}"
          aria-hidden="true"
        >
          if editor.aim is some(aim) { <Aim aim={aim} room={@room}/> }
          <Travelers/>
        </svg>
        for index, piece in @plan.pieces key index {
          <Handle
            piece={piece}
            name={wording.name_of(@plan, piece)}
            is_pinned={@plan.pins.has(piece.kind)}
            room={@room}
          />
        }
      </div>
    </div>
  </div>
}

fn point_of(event: PointerEvent, room: Room) -> Point {
  Point { x: event.x / event.width * F64(room.columns), y: event.y / event.height * F64(room.rows) }
}

table direction_of(key: Str) -> Direction? {
  "ArrowUp"    => :north
  "ArrowRight" => :east
  "ArrowDown"  => :south
  "ArrowLeft"  => :west
  else         => none
}

view Handle(piece: Piece, name: Str, is_pinned: Bool, room: Room) {
  pin = if is_pinned { ", pinned" } else { "" }

  <button
    class="plain handle"
    aria-label="{name}, column {piece.corner.x + 1}, row {piece.corner.y + 1}, facing {piece.facing.name}{pin}"
    aria-pressed={editor.selected == piece}
    inert={editor.tool != :move}
    style.left="{percent(piece.corner.x, room.columns)}%"
    style.top="{percent(piece.corner.y, room.rows)}%"
    style.width="{percent(piece.columns(), room.columns)}%"
    style.height="{percent(piece.rows(), room.rows)}%"
    on.focus={if editor.gesture is none { editor.select(piece) }}
    on.click={if event.click_count == 0 { editor.select(piece) }}
  ></button>
}

pub fn focus_floor() { Window.focus("surface") }

pub fn floor_has_focus() -> Bool { focused_among("#surface") is not none }

// The handles are in the order of the plan's pieces.
pub fn focused_piece() -> Piece? { office.current.pieces.get(try focused_among(".handle")) }

fn focused_among(selector: Str) -> Size? {
  Window.find(selector, "aria-label").find_where(((_, has_focus)) => has_focus)
}

fn percent(part: Int, whole: Int) -> F64 { 100.0 * F64(part) / F64(whole) }

// Shows where a gesture will land.
view Aim(aim: Gesture, room: Room) {
  is_refused = editor.gesture is not none and editor.refusal is not none

  match aim.task {
    :move(_) | :add(_, _) => if aim.carried_piece(room) is some(piece)
        and (is_refused or editor.gesture is none) {
      <Ghost piece={piece} is_refused={is_refused}/>
    }
    :partition => {
      if editor.gesture is none {
        <circle class="aim-point" cx={aim.to.x * F64(side)} cy={aim.to.y * F64(side)} r="4"/>
      }
      <path class="aim-line" d={aim.edges(room).map(shapes.partition_path).join("")}/>
    }
    :plumbing => for index, square in aim.squares(room) key index {
      <rect class="aim-square" x={square.x * side} y={square.y * side} width={side} height={side}/>
    }
  }
}

// A piece that hasn't been put down yet.
view Ghost(piece: Piece, is_refused: Bool) {
  <g class="ghost-piece" class.refused={is_refused}>
    <Furniture piece={piece}/>
    <rect
      x={piece.corner.x * side}
      y={piece.corner.y * side}
      width={piece.columns() * side}
      height={piece.rows() * side}
      rx="5"
    />
  </g>
}

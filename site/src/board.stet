// The plan that can be edited: a drawing, with a button laid over each piece.
import icons { Icon }
import ./drawing { Drawing, Spotlight }
import ./editor
import ./furniture { Furniture }
import ./gesture { Gesture, Point }
import ./grid { Direction, meters }
import ./piece { Piece }
import ./plan { Room }
import ./shapes { side }
import ./wording

pub view Board(spotlight: Spotlight) {
  // A second finger mustn't take over the first one's drag.
  var pointer_id = 0

  live plan = editor.shown.plan
  live room = @plan.room

  <div class="viewport">
    <div class="sheet" style.--columns={@room.columns} style.--rows={@room.rows}>
      <span class="measure across">{meters(@room.columns)}</span>
      <span class="measure down">{meters(@room.rows)}</span>
      <div
        id="surface"
        tabindex="0"
        role="application"
        aria-label="Floor"
        aria-describedby="hint"
        on.pointerdown={
          if event.button != 0 or editor.gesture is not none { return }
          @pointer_id = event.id
          editor.press(point_of(event, @room))
        }
        on.pointermove={if event.id == @pointer_id { editor.drag_to(point_of(event, @room)) }}
        on.pointerup={if event.id == @pointer_id { editor.release() }}
        on.pointercancel={if event.id == @pointer_id { editor.cancel() }}
        on.keydown={
          direction = direction_of(event.key) else return
          event.prevent_default()
          editor.nudge(direction)
        }
      >
        <Drawing
          survey={editor.shown}
          label="Floor plan"
          spotlight={or_selected_chair(spotlight, editor.selected)}
        />
        <svg
          class="overlay"
          viewBox="0 0 {@room.columns * side} {@room.rows * side}"
          aria-hidden="true"
        >
          if editor.refusal is not none and editor.gesture?.carried_piece(@room) is some(piece) {
            <Ghost piece={piece} is_refused={true}/>
          }
        </svg>
        for index, piece in @plan.pieces key index {
          <Handle piece={piece} name={wording.name_of(@plan, piece)} room={@room}/>
        }
      </div>
    </div>
  </div>
}

fn point_of(event: PointerEvent, room: Room) -> Point {
  Point { x: event.x / event.width * F64(room.columns), y: event.y / event.height * F64(room.rows) }
}

table direction_of(key: Str) -> Direction? {
  "ArrowUp"    => :north
  "ArrowRight" => :east
  "ArrowDown"  => :south
  "ArrowLeft"  => :west
  else         => none
}

fn or_selected_chair(spotlight: Spotlight, selected: Piece?) -> Spotlight {
  if spotlight is :nothing and selected is some(piece) and piece.kind == :chair {
    :chair(piece)
  } else {
    spotlight
  }
}

view Handle(piece: Piece, name: Str, room: Room) {
  <button
    class="plain handle"
    aria-label="{name}, column {piece.corner.x + 1}, row {piece.corner.y + 1}, facing {piece.facing.name}"
    aria-pressed={editor.selected == piece}
    style.left="{percent(piece.corner.x, room.columns)}%"
    style.top="{percent(piece.corner.y, room.rows)}%"
    style.width="{percent(piece.columns(), room.columns)}%"
    style.height="{percent(piece.rows(), room.rows)}%"
    on.focus={if editor.gesture is none { editor.select(piece) }}
    on.click={if event.click_count == 0 { editor.select(piece) }}
  ></button>
}

fn percent(part: Int, whole: Int) -> F64 { 100.0 * F64(part) / F64(whole) }

// A piece that hasn't been put down yet.
view Ghost(piece: Piece, is_refused: Bool) {
  <g class="ghost-piece" class.refused={is_refused}>
    <Furniture piece={piece}/>
    <rect
      x={piece.corner.x * side}
      y={piece.corner.y * side}
      width={piece.columns() * side}
      height={piece.rows() * side}
      rx="5"
    />
  </g>
}

// The line under the plan, which says what can be done next or why something couldn't be.
pub view StatusLine() {
  <div class="status-line">
    <p id="hint" role="status" class.danger={editor.refusal is not none}>
      if editor.refusal is some(refusal) {
        {wording.describe_refusal(refusal)}
      } else if editor.selected is some(piece) {
        <strong>{wording.name_of(editor.shown.plan, piece)}</strong>
        " is selected. Drag it, or move it with the arrow keys."
      } else {
        "Drag any piece, and the routes follow. Drop one station on another to swap them."
      }
    </p>
    if editor.selected is not none {
      <button class="small" on.click={editor.turn()}><Icon name={icons.rotate_cw}/>"Turn"</button>
      <button class="small" on.click={editor.remove()}><Icon name={icons.trash_2}/>"Remove"</button>
    }
  </div>
}

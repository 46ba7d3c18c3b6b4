// The tools above the plan, and the line below it that says how to use them.
import icons { Icon }
import ./controls
import ./editor { Tool }
import ./furniture { KindIcon }
import ./office
import ./piece { Kind }
import ./wording

pub view Toolbar() {
  // There's only one of each station, so it's offered only while it's missing.
  live offered = Kind.all.filter(kind => not kind.is_unique or office.current.find(kind) is none)

  <div class="toolbar screen-only">
    <div class="segmented" role="group" aria-label="Tool">
      <ToolButton tool={:move} data-tip="Move pieces" data-tip-keys="M">
        <Icon name={icons.mouse_pointer_2}/>"Move"
      </ToolButton>
      <ToolButton tool={:partition} data-tip="Draw partitions" data-tip-keys="P">
        <Icon name={icons.brick_wall}/>"Partition"
      </ToolButton>
      <ToolButton tool={:plumbing} data-tip="Mark where there's water" data-tip-keys="W">
        <Icon name={icons.droplet}/>"Plumbing"
      </ToolButton>
    </div>
    <div class="additions" role="group" aria-label="Add a piece">
      <span>"Add"</span>
      for kind in @offered {
        <ToolButton tool={:add(kind)} class="small" aria-label="Add {kind.noun}">
          <KindIcon kind={kind}/>{kind.label}
        </ToolButton>
      }
    </div>
    <label class="water-switch">
      <input
        type="checkbox"
        role="switch"
        checked={office.current.is_sterilizer_plumbed}
        on.change={editor.set_sterilizer_plumbed(checked)}
      />
      "Sterilizer needs water"
    </label>
  </div>
}

view ToolButton(tool: Tool, children: view(), ...button) {
  <button aria-pressed={editor.tool == tool} on.click={controls.pick_by_button(tool)} ...>
    children()
  </button>
}

pub view StatusLine() {
  <div class="status-line screen-only">
    <p id="hint" role="status" class.danger={editor.refusal is not none}>
      if editor.refusal is some(refusal) {
        {wording.describe_refusal(refusal)}
      } else if editor.selected is some(piece) {
        <strong>{wording.name_of(editor.shown.plan, piece)}</strong>
        " is selected. Drag it, or move it with the arrow keys."
        if editor.shown.plan.pins.has(piece.kind) {
          " F unpins it."
        } else if piece.kind.is_station() {
          " F pins it."
        }
      } else {
        {how_to_use(editor.tool)}
      }
    </p>
    if editor.selected is not none or editor.tool is :add(_) {
      <button
        class="small"
        data-tip="A quarter turn"
        data-tip-keys="R"
        on.click={controls.turn_by_button()}
      >
        <Icon name={icons.rotate_cw}/>"Turn"
      </button>
    }
    if editor.selected is some(piece) and piece.kind.is_station() {
      <PinButton is_pinned={editor.shown.plan.pins.has(piece.kind)}/>
    }
    if editor.selected is not none {
      <button
        class="small"
        data-tip="Take it off the floor"
        data-tip-keys="Delete"
        on.click={editor.remove()}
      >
        <Icon name={icons.trash_2}/>"Remove"
      </button>
    }
  </div>
}

view PinButton(is_pinned: Bool) {
  <button
    class="small"
    data-tip={if is_pinned { "Let the advice move it" } else { "Keep the advice from moving it" }}
    data-tip-keys="F"
    on.click={controls.pin_by_button()}
  >
    if is_pinned { <Icon name={icons.pin_off}/>"Unpin" } else { <Icon name={icons.pin}/>"Pin" }
  </button>
}

fn how_to_use(tool: Tool) -> Text {
  match tool {
    :move => "Drag any piece, and the routes follow. Drop one station on another to swap them."
    :partition => "Drag along the grid lines to draw a partition. Click one to open a doorway."
    :plumbing => "Click or drag over the squares that have water. Go over them again to clear them."
    :add(kind) => "Click where the {kind.noun} should go, or use the arrow keys and Enter."
  }
}

// The controls that act on the whole plan: its size, the examples, and files.
import browser
import icons { Icon }
import json
import uploads
import widgets/menus
import widgets/toasts
import ./editor
import ./examples { Example }
import ./grid { meters }
import ./office
import ./plan { Columns, Plan, Room, Rows, least_columns, least_rows, most_columns, most_rows }
import ./wording

pub view ExampleMenu() {
  <menus.Menu class="ghost">
    view label() { <Icon name={icons.layout_template}/>"Start from" }
    for example in Example.all {
      <menus.MenuItem on.click={replace_plan(example.plan())}>{example.label}</menus.MenuItem>
    }
    if office.has_previous {
      <menus.MenuItem on.click={replace_plan(office.read_previous() else return)}>
        "My previous plan"
      </menus.MenuItem>
    }
  </menus.Menu>
}

fn replace_plan(plan: Plan) {
  if editor.adopt(plan, is_replacement: true) {
    toasts.show("Your plan has been replaced. Undo brings it back.")
  }
}

pub view SizePopover() {
  <menus.Popover class="ghost" popup_label="Floor size">
    view label() { <Icon name={icons.ruler}/>"Floor size" }
    <SizeFields/>
  </menus.Popover>
}

view SizeFields() {
  var complaint = ""

  live room = office.current.room

  fn resize(columns: Columns, rows: Rows) {
    var plan = copy office.current
    plan.resize(Room { columns, rows }) catch refusal {
      @complaint = wording.describe_refusal(refusal)
      return
    }

    @complaint = ""
    losses = wording.describe_losses(office.current, plan)
    if editor.adopt(plan) and losses is some(notice) { toasts.show(notice, kind: :warning) }
  }

  <div class="stack">
    <Stepper
      label="Length"
      squares={@room.columns}
      least={least_columns}
      most={most_columns}
      on.change={resize(value, @room.rows)}
    />
    <Stepper
      label="Width"
      squares={@room.rows}
      least={least_rows}
      most={most_rows}
      on.change={resize(@room.columns, value)}
    />
    <small role="status" class={if @complaint.is_empty() { "muted" } else { "danger" }}>
      if @complaint.is_empty() {
        "The right and bottom walls move, one 0.6 m square at a time."
      } else {
        {@complaint}
      }
    </small>
  </div>
}

view Stepper(label: Str, squares: Int, least: Int, most: Int, on.change: Int) {
  <div class="stepper">
    <span>{label}</span>
    <button
      class="icon small"
      aria-label="Less {label.lower_ascii()}"
      disabled={squares <= least}
      on.click={on.change(squares - 1)}
    >
      <Icon name={icons.minus}/>
    </button>
    <output>{meters(squares)}</output>
    <button
      class="icon small"
      aria-label="More {label.lower_ascii()}"
      disabled={squares >= most}
      on.click={on.change(squares + 1)}
    >
      <Icon name={icons.plus}/>
    </button>
  </div>
}

pub view FileButtons() {
  <uploads.FileButton
    class="ghost"
    accept=".json"
    multiple={false}
    on.files={for file in value { open_file(file) }}
  >
    <Icon name={icons.folder_open}/>"Open"
  </uploads.FileButton>
  <button
    class="ghost"
    on.click={Files.download(File([json.encode(office.current)], "floor-plan.json"))}
  >
    <Icon name={icons.download}/>"Download"
  </button>
}

action open_file(file: File) {
  restart if running

  text = await Files.read_text(file)
  if text is some(contents) and json.try_decode<Plan>(contents) is some(plan) {
    replace_plan(plan)
  } else {
    toasts.show(
      "That file isn't a floor plan from this page, so nothing has changed.",
      kind: :error,
    )
  }
}

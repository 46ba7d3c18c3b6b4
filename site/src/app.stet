import icons { Icon }
import widgets/shortcuts { Command }
import widgets/toasts
import widgets/tooltips
import ./board { Board, aim_with_keys, select_focused }
import ./comparison { Comparison }
import ./drawing { Spotlight }
import ./editor
import ./itineraries { Itineraries }
import ./notes { Notes }
import ./office
import ./plan_menus { ExampleMenu, FileButtons, SizePopover }
import ./playback { PlayButton }
import ./report { Legend, Report }
import ./toolbar { StatusLine, Toolbar }

var spotlight = Spotlight {}

type Shortcut = undo | redo | turn | pin | remove | escape | pick(editor.Tool)

const commands: List<Command<Shortcut>> = [
  Command { id: :pick(:move), label: "Move pieces", keys: "m" },
  Command { id: :pick(:partition), label: "Draw partitions", keys: "p" },
  Command { id: :pick(:plumbing), label: "Mark plumbing", keys: "w" },
  Command { id: :turn, label: "Turn the piece", keys: "r" },
  Command { id: :pin, label: "Pin or unpin the station", keys: "f" },
  Command { id: :remove, label: "Remove the piece", keys: "delete" },
  Command { id: :remove, label: "Remove the piece", keys: "backspace" },
  Command { id: :escape, label: "Let go", keys: "escape" },
  Command { id: :undo, label: "Undo", keys: "mod+z" },
  Command { id: :redo, label: "Redo", keys: "mod+shift+z" },
]

fn run(shortcut: Shortcut) {
  match shortcut {
    :undo => editor.undo()
    :redo => editor.redo()
    :turn => editor.turn()
    :pin => editor.toggle_pin()
    :remove => editor.remove()
    :escape => editor.escape()
    :pick(tool) => editor.choose_tool(tool)
  }

  if shortcut is :undo | :redo { select_focused() }
  if shortcut is :pick(tool) and tool != :move { aim_with_keys() }
}

view Page() {
  var listener = shortcuts.Listener()

  <main
    class="flow"
    on.keydown={if @listener.press(event, commands) is some(shortcut) { run(shortcut) }}
  >
    <header>
      <hgroup>
        <h1>"Clean and Used Instrument Routes"</h1>
        <p>"Lay out a dental office, and see where used trays, clean trays and visitors meet."</p>
      </hgroup>
      <div class="row actions screen-only">
        <button
          class="ghost icon"
          aria-label="Undo"
          data-tip="Undo"
          data-tip-keys="Ctrl+Z"
          disabled={not office.can_undo}
          on.click={editor.undo()}
        >
          <Icon name={icons.undo_2}/>
        </button>
        <button
          class="ghost icon"
          aria-label="Redo"
          data-tip="Redo"
          data-tip-keys="Ctrl+Shift+Z"
          disabled={not office.can_redo}
          on.click={editor.redo()}
        >
          <Icon name={icons.redo_2}/>
        </button>
        <ExampleMenu/>
        <SizePopover/>
        <FileButtons/>
        <button on.click={Window.print()}><Icon name={icons.printer}/>"Print"</button>
      </div>
    </header>
    if office.is_unreadable {
      <p class="alert warning">
        "The plan that was saved in this browser couldn't be read, so this is the example."
      </p>
    }
    <div class="workspace">
      <div class="board">
        <Toolbar/>
        <Board spotlight={@spotlight}/>
        <StatusLine/>
        <div class="under-plan"><Legend spotlight={edit @spotlight}/><PlayButton/></div>
        <Itineraries survey={editor.shown}/>
      </div>
      <Report survey={editor.shown} spotlight={edit @spotlight}/>
    </div>
    <Comparison/>
    <Notes/>
    <tooltips.Tooltips/>
    <toasts.ToastList/>
  </main>
}

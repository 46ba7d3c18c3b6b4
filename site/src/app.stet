import icons { Icon }
import widgets/shortcuts
import widgets/toasts
import widgets/tooltips
import ./board { Board }
import ./comparison { Comparison }
import ./controls
import ./drawing { Spotlight }
import ./editor
import ./itineraries { Itineraries }
import ./notes { Notes }
import ./office
import ./plan_menus { ExampleMenu, FileButtons, SizePopover }
import ./playback { PlayButton }
import ./report { Legend, Report }
import ./toolbar { StatusLine, Toolbar }

var spotlight = Spotlight {}

view Page() {
  var listener = shortcuts.Listener()

  <main
    class="flow"
    on.keydown={
      if @listener.press(event, controls.keys) is some(shortcut) { controls.run(shortcut) }
    }
  >
    <header>
      <hgroup>
        <h1>"Clean and Used Instrument Routes"</h1>
        <p>"Lay out a dental office, and see where used trays, clean trays and visitors meet."</p>
      </hgroup>
      <div class="row actions screen-only">
        <button
          class="ghost icon"
          aria-label="Undo"
          data-tip="Undo"
          data-tip-keys="Ctrl+Z"
          disabled={not office.can_undo}
          on.click={editor.undo()}
        >
          <Icon name={icons.undo_2}/>
        </button>
        <button
          class="ghost icon"
          aria-label="Redo"
          data-tip="Redo"
          data-tip-keys="Ctrl+Shift+Z"
          disabled={not office.can_redo}
          on.click={editor.redo()}
        >
          <Icon name={icons.redo_2}/>
        </button>
        <ExampleMenu/>
        <SizePopover/>
        <FileButtons/>
        <button on.click={Window.print()}><Icon name={icons.printer}/>"Print"</button>
      </div>
    </header>
    if office.is_unreadable {
      <p class="alert warning">
        "The plan that was saved in this browser couldn't be read, so this is the example."
      </p>
    }
    <div class="workspace">
      <div class="board">
        <Toolbar/>
        <Board spotlight={@spotlight}/>
        <StatusLine/>
        <div class="under-plan"><Legend spotlight={edit @spotlight}/><PlayButton/></div>
        <Itineraries survey={editor.shown}/>
      </div>
      <Report survey={editor.shown} spotlight={edit @spotlight}/>
    </div>
    <Comparison/>
    <Notes/>
    <tooltips.Tooltips/>
    <toasts.ToastList/>
  </main>
}

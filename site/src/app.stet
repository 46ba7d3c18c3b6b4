import icons { Icon }
import widgets/tooltips
import ./board { Board, StatusLine }
import ./drawing { Spotlight }
import ./editor
import ./office
import ./report { Legend, Report }

var spotlight = Spotlight.nothing

view Page() {
  <main class="flow">
    <header>
      <hgroup>
        <h1>"Clean and Used Instrument Routes"</h1>
        <p>"Lay out a dental office, and see where used trays, clean trays and visitors meet."</p>
      </hgroup>
      <div class="row actions">
        <button
          class="ghost icon"
          aria-label="Undo"
          data-tip="Undo"
          disabled={not office.can_undo}
          on.click={editor.undo()}
        >
          <Icon name={icons.undo_2}/>
        </button>
        <button
          class="ghost icon"
          aria-label="Redo"
          data-tip="Redo"
          disabled={not office.can_redo}
          on.click={editor.redo()}
        >
          <Icon name={icons.redo_2}/>
        </button>
      </div>
    </header>
    <div class="workspace">
      <div class="board">
        <Board spotlight={@spotlight}/>
        <StatusLine/>
        <Legend spotlight={edit @spotlight}/>
      </div>
      <Report survey={editor.shown} spotlight={edit @spotlight}/>
    </div>
    <tooltips.Tooltips/>
  </main>
}

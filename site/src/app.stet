import ./drawing { Drawing, Spotlight }
import ./examples { Example }
import ./report { Legend, Report }
import ./survey { survey }

var spotlight = Spotlight.nothing

live shown = survey(Example.narrow_floor.plan())

view Page() {
  <main class="flow">
    <header>
      <hgroup>
        <h1>"Clean and Used Instrument Routes"</h1>
        <p>"Lay out a dental office, and see where used trays, clean trays and visitors meet."</p>
      </hgroup>
    </header>
    <div class="workspace">
      <div class="board">
        <Drawing survey={@shown} label="Floor plan" spotlight={@spotlight}/>
        <Legend spotlight={edit @spotlight}/>
      </div>
      <Report survey={@shown} spotlight={edit @spotlight}/>
    </div>
  </main>
}

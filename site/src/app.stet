import ./drawing { Drawing }
import ./examples { Example }
import ./survey { survey }

view Page() {
  <main class="flow">
    <h1>"Clean and Used Instrument Routes"</h1>
    <Drawing survey={survey(Example.narrow_floor.plan())} label="Floor plan"/>
  </main>
}

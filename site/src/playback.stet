// Plays the routes once, with a tray and a visitor for each chair.
import icons { Icon }
import ./editor
import ./journey

const steps_per_second = 4.0

var is_playing = false
var time = 0.0

// While a chair is selected, only its own tray and visitor set out.
live routes = (editor.shown.routes.visits + editor.shown.routes.trays).filter(
  route => editor.selected_chair is none or editor.selected_chair == route.chair
)

live duration = @routes.map(journey.duration_of).max() else 0.0

task play {
  run while @is_playing

  var last_frame = await Window.next_frame()
  while @time < @duration {
    now = await Window.next_frame()

    // A hidden tab gets no frames, so the gap is limited.
    @time += min(now - last_frame, 100.0) / 1000.0 * steps_per_second
    last_frame = now
  }

  @is_playing = false
}

fn toggle() {
  @time = 0.0
  @is_playing = not @is_playing
}

pub view PlayButton() {
  <button class="small screen-only" disabled={@routes.is_empty()} on.click={toggle()}>
    if @is_playing {
      <Icon name={icons.square}/>"Stop"
    } else {
      <Icon name={icons.play}/>"Walk the routes"
    }
  </button>
}

// This goes inside an <svg> that has the drawing's view box.
pub view Travelers() {
  if not @is_playing { return }
  for index, route in @routes key index {
    traveler = journey.traveler_at(route, @time) else continue
    <g class="traveler {traveler.flow.name}" transform="translate({traveler.x} {traveler.y})">
      if traveler.flow == :visitors {
        <circle class="token" r="14"/>
        <path class="figure" d="M-7 7a7 6 0 0 1 14 0zM0 -9a4 4 0 1 0 0.1 0z"/>
      } else {
        <rect class="token" x="-16" y="-12" width="32" height="24" rx="5"/>
        <path class="tools" d="M-8 -6v12M0 -6v12M8 -6v12"/>
      }
    </g>
  }
}

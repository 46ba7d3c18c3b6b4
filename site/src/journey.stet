// Where a tray or a visitor has got to, some time after setting out. Time is counted in steps.
import ./routes { Route }
import ./shapes
import ./traffic { Flow }

// Each stop takes as long as this many steps, which is long enough to see.
const pause = 2

// x and y are in the drawing's units.
pub data Traveler { flow: Flow, x: F64, y: F64 }

pub fn duration_of(route: Route) -> F64 { F64(route.legs.sum(leg => leg.steps() + pause)) }

// Returns none once the journey is over.
pub fn traveler_at(route: Route, time: F64) -> Traveler? {
  var elapsed = time
  for leg in route.legs {
    if elapsed >= F64(leg.steps() + pause) {
      elapsed -= F64(leg.steps() + pause)
      continue
    }

    index = elapsed.floor().to_int_clamped(0, leg.steps())
    from = shapes.lane_point(leg.flow, leg.squares[index])
    to = shapes.lane_point(leg.flow, leg.squares[min(index + 1, leg.steps())])
    part = elapsed - F64(index)
    return Traveler {
      flow: leg.flow,
      x: F64(from.0) + F64(to.0 - from.0) * part,
      y: F64(from.1) + F64(to.1 - from.1) * part,
    }
  }

  none
}

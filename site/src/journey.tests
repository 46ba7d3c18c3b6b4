import ./routes { trace_routes }
import ./sketch { sketch }

test "a tray waits at each stop, and comes out of the sterilizer clean" {
  plan = sketch(["..WPZS", "......", "C.....", "......", "......"])
  route = copy trace_routes(plan).trays[0]
  expect traveler_at(route, 0.5) == Traveler { flow: :used, x: 47.0, y: 77.0 }
  expect traveler_at(route, 3.5) == Traveler { flow: :used, x: 137.0, y: 77.0 }
  expect traveler_at(route, 9.9) == Traveler { flow: :used, x: 257.0, y: 77.0 }
  expect traveler_at(route, 10.0) == Traveler { flow: :clean, x: 270.0, y: 90.0 }
  expect duration_of(route) == 20.0 and traveler_at(route, 20.0) is none
}

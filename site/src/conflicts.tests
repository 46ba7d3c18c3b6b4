import ./grid { edge, square }
import ./piece { Piece }
import ./routes { Leg, trace_routes }
import ./sketch { crowded_plan, path, random_plan, sketch }

fn traffic_of(walks: [(Flow, List<Square>)], handover: Square? = none) -> Traffic {
  var traffic = Traffic()
  for (flow, squares) in walks { traffic.add(flow, squares, squares[0] == handover) }
  traffic
}

fn along_row(y: Int, from: Int, to: Int) -> List<Square> {
  List.filled_by((to - from).abs() + 1, i => square(if from < to { from + i } else { from - i }, y))
}

fn lengths(traffic: Traffic) -> List<Int> {
  find_conflicts(traffic).all().map(conflict => conflict.steps().size)
}

test "a corridor is one conflict, whichever way and however many routes go down it" {
  traffic = traffic_of([
    (:used, along_row(0, 0, 6)),
    (:used, along_row(0, 2, 6)),
    (:clean, along_row(0, 5, 1)),
    (:visitors, along_row(0, 4, 9)),
  ])
  expect lengths(traffic) == [5]
  expect find_conflicts(traffic).all()[0].meetings(traffic) == [
    Meeting { first: :used, second: :clean, steps: 4 },
    Meeting { first: :used, second: :visitors, steps: 2 },
    Meeting { first: :clean, second: :visitors, steps: 1 },
  ]
}

test "routes that part and meet again have two conflicts" {
  detour = path([(0, 0), (1, 0), (1, 1), (2, 1), (2, 0), (3, 0), (4, 0)])
  expect lengths(traffic_of([(:used, along_row(0, 0, 4)), (:visitors, detour)])) == [2, 1]
}

test "routes that meet on one square cross there" {
  traffic = traffic_of([(:used, along_row(1, 0, 2)), (:clean, path([(1, 0), (1, 1), (1, 2)]))])
  expect find_conflicts(traffic).all() == [Conflict.crossing(square(1, 1))]
}

test "routes of one kind, and routes in lanes side by side, don't conflict" {
  expect lengths(traffic_of([(:used, along_row(0, 0, 4)), (:used, along_row(0, 4, 0))])) == []
  expect lengths(traffic_of([(:used, along_row(0, 0, 4)), (:clean, along_row(1, 0, 4))])) == []
}

test "a handover isn't a conflict, unless someone else is there" {
  handover: List<(Flow, List<Square>)> = [(:used, along_row(1, 0, 2)), (:clean, along_row(1, 2, 4))]
  through = path([(2, 0), (2, 1), (2, 2)])
  expect lengths(traffic_of(handover, square(2, 1))) == []
  expect lengths(traffic_of(handover + [(:used, through)], square(2, 1))) == [0]
  expect lengths(traffic_of(handover + [(:visitors, path([(2, 0), (2, 1)]))], square(2, 1))) == [0]
}

// The models find a handover by where a tray's route changes color.
fn changes_flow(legs: [Leg], place: Square) -> Bool {
  legs.any(a => a.squares.last() == place and legs.any(b => b.from == a.to and b.flow != a.flow))
}

// A slow model, which compares every two legs, and joins places up by relabeling them.
fn model_lengths(legs: [Leg]) -> List<Int> {
  var labels = Map<Square, Int>(), shared = Set<Edge>()
  for a in legs {
    for b in legs {
      if a.flow == b.flow { continue }
      for i, here in a.squares {
        j = b.squares.find(here) else continue
        is_handover = a.flow != :visitors
          and b.flow != :visitors
          and (i == 0 or i == a.steps())
          and (j == 0 or j == b.steps())
          and changes_flow(legs, here)
        if not is_handover { labels[here] = here.x * 100 + here.y }
        if i > 0 and b.squares.find(a.squares[i - 1]) is some(k) and (k - j).abs() == 1 {
          shared.add(edge(a.squares[i - 1], here))
        }
      }
    }
  }

  for step in shared {
    for end in [step.first, step.second] { labels[end] = end.x * 100 + end.y }
  }

  for step in shared {
    (kept, lost) = (copy labels[step.first], copy labels[step.second])
    for place in labels.keys() {
      if labels[place] == lost { labels[place] = kept }
    }
  }

  var sizes = Map.of(labels.values(), label => (label, 0))
  for step in shared { sizes[labels[step.first]] += 1 }
  sizes.values().sorted().reversed()
}

test "the conflicts of a whole plan are those of the slow model" (seed: u32) {
  routes = trace_routes(random_plan(seed))
  expect lengths(routes.traffic) == model_lengths(routes.legs())
}

// How far a pair goes together within one conflict, or none if it doesn't meet there.
fn model_meeting(legs: [Leg], conflict: Conflict, first: Flow, second: Flow) -> Meeting? {
  steps = conflict.steps().count(
    step => [first, second].all(
      flow => legs.any(
        leg => leg.flow == flow
          and leg.squares.find(step.first) is some(i)
          and leg.squares.find(step.second) is some(j)
          and (i - j).abs() == 1
      )
    )
  )
  is_met = conflict.squares().any(place => {
    here = legs.filter(leg => leg.squares.has(place))
    is_handover = changes_flow(legs, place)
      and here.all(
        leg => leg.flow != :visitors
          and (leg.squares.first() == place or leg.squares.last() == place)
      )
    not is_handover and [first, second].all(flow => here.any(leg => leg.flow == flow))
  })

  if steps > 0 or is_met { Meeting { first, second, steps } } else { none }
}

test "on a crowded floor, the conflicts and who meets in each are those of the slow model" (
  seed: u32,
) {
  routes = trace_routes(crowded_plan(seed))
  legs = routes.legs()
  expect lengths(routes.traffic) == model_lengths(legs)
  for conflict in find_conflicts(routes.traffic).all() {
    expected = [
      model_meeting(legs, conflict, :used, :clean),
      model_meeting(legs, conflict, :used, :visitors),
      model_meeting(legs, conflict, :clean, :visitors),
    ].filter_map(meeting => meeting)
    expect not expected.is_empty() and conflict.meetings(routes.traffic) == expected
  }
}

test "used and clean trays meet where Pack and Store are used from one square" {
  var plan =
    sketch(["........", ".w......", "........", "....Z...", "........", "........", ".....p.."])
  plan.put(Piece { kind: :chair, corner: square(4, 1), facing: :west })
  plan.put(Piece { kind: :store, corner: square(6, 5), facing: :west })
  expect find_conflicts(trace_routes(plan).traffic).all() == [Conflict.crossing(square(5, 5))]
}

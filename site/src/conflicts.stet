// The places where different kinds of traffic meet. Two routes of the same kind never conflict.
import ./grid { Edge, Square }
import ./routes { Leg, Routes }
import ./stretch { Stretch }
import ./traffic { Fact, Flow, Traffic, passes, shows, takes }

// Routes that walk together share a stretch, and those that meet on just one square cross.
pub type Conflict = shared(Stretch) | crossing(Square)

pub fn Conflict.steps(self) -> List<Edge> {
  match self {
    :shared(stretch) => stretch.steps
    :crossing(_) => []
  }
}

pub fn Conflict.squares(self) -> List<Square> {
  match self {
    :shared(stretch) => stretch.squares()
    :crossing(square) => [square]
  }
}

// The square that's nearest to all the others, where a label can go.
pub fn Conflict.middle(self) -> Square {
  squares = @squares()
  squares.min_by(a => squares.sum(b => (a.x - b.x).abs() + (a.y - b.y).abs()))
    else panic("a conflict has no squares")
}

pub data Conflicts { stretches: List<Stretch>, crossings: List<Square> }

pub fn Conflicts.count(self) -> Int { @stretches.size + @crossings.size }

pub fn Conflicts.shared_steps(self) -> Int { @stretches.sum(stretch => stretch.steps.size) }

// The longest comes first.
pub fn Conflicts.all(self) -> List<Conflict> {
  claim is_permutation(
    result,
    @stretches.map(stretch => Conflict.shared(stretch))
      + @crossings.map(square => Conflict.crossing(square)),
  )

  longest_first = @stretches.sorted_by(stretch => -stretch.steps.size)
  longest_first.map(stretch => Conflict.shared(stretch))
    + @crossings.map(square => Conflict.crossing(square))
}

fn find_conflicts(traffic: Traffic) -> Conflicts {
  // The stretches are made of just the steps that two kinds of traffic take, each counted once.
  claim is_permutation(
    result.stretches.flat_map(stretch => stretch.steps),
    traffic.steps.keys().filter(step => traffic.steps[step].size > 1),
  )

  // A continuous stretch is one conflict, and no part of it is counted again as a crossing.
  claim stretch.are_separate(result.stretches)

  claim every square: Square {
    result.crossings.has(square)
      == (traffic.is_meeting(square) and not result.stretches.any(stretch => stretch.has(square)))
  }

  claim result.crossings.all_distinct(square => square)

  stretches =
    stretch.stretches_of(traffic.steps.keys().filter(step => traffic.steps[step].size > 1))
  crossings = traffic.squares.keys().filter(
    square => traffic.is_meeting(square) and not stretches.any(stretch => stretch.has(square))
  )
  Conflicts { stretches, crossings }
}

// The rule in terms of the routes alone, so that it doesn't depend on how they were tallied.
pub spec fn are_conflicts_of(routes: Routes, conflicts: Conflicts) -> Bool {
  steps = conflicts.stretches.flat_map(stretch => stretch.steps)

  // The stretches are made of the shared steps, each counted once, and no two of them join up.
  (every step: Edge { steps.has(step) == is_shared(routes, step) })
    and steps.all_distinct(step => step)
    and stretch.are_separate(conflicts.stretches)
    // Any other square where routes meet is one crossing.
    and (every square: Square {
      conflicts.crossings.has(square)
        == (is_met(routes, square) and not steps.any(step => step.has(square)))
    })
    and conflicts.crossings.all_distinct(square => square)
}

spec fn is_shared(routes: Routes, step: Edge) -> Bool {
  any a: Leg, b: Leg {
    are_unlike(routes, a, b) and takes(a.squares, step) and takes(b.squares, step)
  }
}

// Two kinds on one square meet, unless it's a handover and all who come are trays that stop or
// start.
spec fn is_met(routes: Routes, square: Square) -> Bool {
  any a: Leg, b: Leg {
    are_unlike(routes, a, b)
      and a.squares.has(square)
      and b.squares.has(square)
      and (a.flow == :visitors or passes(a.squares, square) or not is_handover(routes, square))
  }
}

// A tray only changes from used to clean at the sterilizer, and back again at its chair.
spec fn is_handover(routes: Routes, square: Square) -> Bool {
  any leg: Leg {
    routes.has(leg) and leg.from.kind is :chair | :sterilize and leg.squares.first() == square
  }
}

spec fn are_unlike(routes: Routes, a: Leg, b: Leg) -> Bool {
  routes.has(a) and routes.has(b) and a.flow != b.flow
}

pub fn conflicts_of(routes: Routes) -> Conflicts {
  proved require routes.is_tallied()
  claim are_conflicts_of(routes, result)

  prove every step: Edge {
    is_shared(routes, step)
      == (routes.traffic.steps.has(step) and routes.traffic.steps[step].size > 1)
  } by {
    tally_shows_sharing(routes, step)
  }

  prove every square: Square { is_met(routes, square) == routes.traffic.is_meeting(square) } by {
    tally_shows_meetings(routes, square)
  }

  found = find_conflicts(routes.traffic)
  spec steps = found.stretches.flat_map(stretch => stretch.steps)
  prove every step: Edge { steps.has(step) == is_shared(routes, step) }
  prove every square: Square {
    found.stretches.any(stretch => stretch.has(square)) == steps.any(step => step.has(square))
  }

  found
}

proof fn tally_shows_sharing(routes: Routes, step: Edge) {
  require routes.is_tallied()
  claim is_shared(routes, step)
    == (routes.traffic.steps.has(step) and routes.traffic.steps[step].size > 1)

  legs_show(routes, :takes(:used, step))
  legs_show(routes, :takes(:clean, step))
  legs_show(routes, :takes(:visitors, step))
}

proof fn tally_shows_meetings(routes: Routes, square: Square) {
  require routes.is_tallied()
  claim is_met(routes, square) == routes.traffic.is_meeting(square)

  legs_show(routes, :is_on(:used, square))
  legs_show(routes, :is_on(:clean, square))
  legs_show(routes, :is_on(:visitors, square))
  legs_show(routes, :is_passed(square))
  legs_show(routes, :is_handover(square))
}

proof fn legs_show(routes: Routes, fact: Fact) {
  require routes.is_tallied()
  claim routes.traffic.says(fact) == (any leg: Leg {
    routes.has(leg) and shows(leg.flow, leg.squares, leg.from.kind.is_handover(), fact)
  })

  prove every route in routes.visits {
    every leg in route.legs { routes.has(leg) }
  }

  prove every route in routes.trays {
    every leg in route.legs { routes.has(leg) }
  }
}

// Two kinds of traffic that meet, and how many steps they take together, which is 0 if they only
// cross.
pub data Meeting { first: Flow, second: Flow, steps: Int }

pub fn Conflict.meetings(self, traffic: Traffic) -> List<Meeting> {
  pairs: List<(Flow, Flow)> = [(:used, :clean), (:used, :visitors), (:clean, :visitors)]
  pairs.filter_map(((first, second)) => {
    steps = @steps().count(step => has_both(traffic.steps[step], first, second))
    is_met = @squares().any(
      square => traffic.is_meeting(square) and has_both(traffic.squares[square], first, second)
    )
    if steps > 0 or is_met { Meeting { first, second, steps } } else { none }
  })
}

fn has_both(flows: Set<Flow>, first: Flow, second: Flow) -> Bool {
  flows.has(first) and flows.has(second)
}

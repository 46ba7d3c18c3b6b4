// The places where different kinds of traffic meet. Two routes of the same kind never conflict.
import ./grid { Edge, Square }
import ./stretch { Stretch }
import ./traffic { Flow, Traffic }

// Routes that walk together share a stretch, and those that meet on just one square cross.
pub type Conflict = shared(Stretch) | crossing(Square)

pub fn Conflict.steps(self) -> List<Edge> {
  match self {
    :shared(stretch) => stretch.steps
    :crossing(_) => []
  }
}

pub fn Conflict.squares(self) -> List<Square> {
  match self {
    :shared(stretch) => stretch.squares()
    :crossing(square) => [square]
  }
}

// The square that's nearest to all the others, where a label can go.
pub fn Conflict.middle(self) -> Square {
  squares = @squares()
  squares.min_by(a => squares.sum(b => (a.x - b.x).abs() + (a.y - b.y).abs()))
    else panic("a conflict has no squares")
}

pub data Conflicts { stretches: List<Stretch>, crossings: List<Square> }

pub fn Conflicts.count(self) -> Int { @stretches.size + @crossings.size }

pub fn Conflicts.shared_steps(self) -> Int { @stretches.sum(stretch => stretch.steps.size) }

// The longest comes first.
pub fn Conflicts.all(self) -> List<Conflict> {
  longest_first = @stretches.sorted_by(stretch => -stretch.steps.size)
  longest_first.map(stretch => Conflict.shared(stretch))
    + @crossings.map(square => Conflict.crossing(square))
}

pub fn find_conflicts(traffic: Traffic) -> Conflicts {
  // The stretches are made of just the steps that two kinds of traffic take, each counted once.
  claim is_permutation(
    result.stretches.flat_map(stretch => stretch.steps),
    traffic.steps.keys().filter(step => traffic.steps[step].size > 1),
  )

  // A continuous stretch is one conflict, and no part of it is counted again as a crossing.
  claim stretch.are_separate(result.stretches)

  claim every square: Square {
    result.crossings.has(square)
      == (traffic.is_meeting(square) and not result.stretches.any(stretch => stretch.has(square)))
  }

  stretches =
    stretch.stretches_of(traffic.steps.keys().filter(step => traffic.steps[step].size > 1))
  crossings = traffic.squares.keys().filter(
    square => traffic.is_meeting(square) and not stretches.any(stretch => stretch.has(square))
  )
  Conflicts { stretches, crossings }
}

// Two kinds of traffic that meet, and how many steps they take together, which is 0 if they only
// cross.
pub data Meeting { first: Flow, second: Flow, steps: Int }

pub fn Conflict.meetings(self, traffic: Traffic) -> List<Meeting> {
  pairs: List<(Flow, Flow)> = [(:used, :clean), (:used, :visitors), (:clean, :visitors)]
  pairs.filter_map(((first, second)) => {
    steps = @steps().count(step => has_both(traffic.steps[step], first, second))
    is_met = @squares().any(
      square => traffic.is_meeting(square) and has_both(traffic.squares[square], first, second)
    )
    if steps > 0 or is_met { Meeting { first, second, steps } } else { none }
  })
}

fn has_both(flows: Set<Flow>, first: Flow, second: Flow) -> Bool {
  flows.has(first) and flows.has(second)
}

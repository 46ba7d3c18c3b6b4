// Gathers steps into continuous stretches.
import ./grid { Edge, Square }

// Steps that join up, so that someone could walk between any two without leaving them. A stretch
// may bend and fork.
pub type Stretch { pub readonly steps: List<Edge> }
  claim @steps.size > 0
  claim every later in 1..@steps.size {
    any earlier in 0..later { touch(@steps[earlier], @steps[later]) }
  }

fn touch(a: Edge, b: Edge) -> Bool {
  // If this were always true, the whole floor would be one stretch and the other claims would hold.
  claim result
    == (a.first == b.first or a.first == b.second or a.second == b.first or a.second == b.second)

  a.has(b.first) or a.has(b.second)
}

pub fn Stretch.has(self, square: Square) -> Bool { @steps.any(step => step.has(square)) }

pub fn Stretch.squares(self) -> List<Square> {
  var squares = List<Square>()
  for step in @steps {
    for square in [step.first, step.second] {
      if not squares.has(square) { squares.push(square) }
    }
  }

  squares
}

// No square is on two of them.
pub spec fn are_separate(stretches: [Stretch]) -> Bool {
  every later in 0..stretches.size {
    every earlier in 0..later { are_apart(stretches[earlier].steps, stretches[later].steps) }
  }
}

spec fn are_apart(some_steps: [Edge], other_steps: [Edge]) -> Bool {
  every a in some_steps {
    every b in other_steps { not touch(a, b) }
  }
}

pub fn stretches_of(steps: [Edge]) -> List<Stretch> {
  // Each step is counted once, so the lengths add up.
  claim is_permutation(result.flat_map(stretch => stretch.steps), steps)

  // What's continuous is never split in two.
  claim are_separate(result)

  var stretches = List<Stretch>(), rest: List<Edge> = steps
  while not rest.is_empty() {
    invariant is_permutation(stretches.flat_map(stretch => stretch.steps) + rest, steps)
    invariant are_separate(stretches)
      and (every stretch in stretches { are_apart(stretch.steps, rest) })

    stretches.push(take_stretch(edit rest))
  }

  stretches
}

// Takes out the first step, and all that's joined to it.
fn take_stretch(edit rest: List<Edge>) -> Stretch {
  proved require rest.size > 0
  claim is_permutation(result.steps + rest, old rest)
  claim are_apart(result.steps, rest)

  var steps: List<Edge> = [rest.remove(0)]
  while rest.find_where(other => steps.any(step => touch(step, other))) is some(index) {
    steps.push(rest.remove(index))
  }

  Stretch { steps }
}

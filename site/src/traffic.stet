// Who walks where. This is what the routes add up to, once it no longer matters which chair each
// one serves.
import ./grid { Edge, Square, edge }

pub table Flow | label: Str {
  used         | "Used trays"
  clean        | "Clean trays"
  visitors     | "Visitors"
}

pub type Traffic {
  pub readonly steps: Map<Edge, Set<Flow>> = Map(),
  pub readonly squares: Map<Square, Set<Flow>> = Map(),
  // The squares that a walk goes through without stopping.
  passed: Set<Square> = Set(),
  // The squares where a used tray becomes a clean one, or the other way round.
  handovers: Set<Square> = Set(),
}

pub fn Traffic.new() -> Traffic { Traffic {} }

// What the tally can say of a kind of traffic.
pub spec type Fact =
  | takes(Flow, Edge)
  | is_on(Flow, Square)
  | is_passed(Square)
  | is_handover(Square)

pub spec fn Traffic.says(self, fact: Fact) -> Bool {
  match fact {
    :takes(flow, step) => @steps.has(step) and @steps[step].has(flow)
    :is_on(flow, square) => @squares.has(square) and @squares[square].has(flow)
    :is_passed(square) => @passed.has(square)
    :is_handover(square) => @handovers.has(square)
  }
}

// Whether one walk makes the fact true.
pub spec fn shows(walker: Flow, walk: [Square], starts_at_handover: Bool, fact: Fact) -> Bool {
  match fact {
    :takes(flow, step) => flow == walker and takes(walk, step)
    :is_on(flow, square) => flow == walker and walk.has(square)
    :is_passed(square) => passes(walk, square)
    :is_handover(square) => starts_at_handover and walk.first() == square
  }
}

pub spec fn takes(walk: [Square], step: Edge) -> Bool {
  any i in 1..walk.size { step == edge(walk[i - 1], walk[i]) }
}

pub spec fn passes(walk: [Square], square: Square) -> Bool {
  any i in 1..walk.size - 1 { walk[i] == square }
}

pub fn Traffic.add(edit self, flow: Flow, walk: [Square], starts_at_handover: Bool) {
  claim every fact: Fact {
    @says(fact) == ((old self).says(fact) or shows(flow, walk, starts_at_handover, fact))
  }

  for index, square in walk {
    // A square is known to be passed one step before the walk goes on from it.
    invariant every fact: Fact {
      done = if fact is :is_passed(_) { min(index + 1, walk.size) } else { index }
      @says(fact) == ((old self).says(fact) or shows(flow, walk[..done], starts_at_handover, fact))
    }

    @squares.get_or_insert(square, Set()).add(flow)
    if index > 0 {
      @steps.get_or_insert(edge(walk[index - 1], square), Set()).add(flow)
    }

    if 0 < index < walk.size - 1 { @passed.add(square) }
    if index == 0 and starts_at_handover { @handovers.add(square) }
  }
}

// How much it would add to the conflicts, and to the clutter, for a flow to take this step. A turn
// costs 1 on the same scale.
pub fn Traffic.cost_of_step(self, flow: Flow, from: Square, to: Square) -> Int {
  step_cost = match @steps.get(edge(from, to)) {
    some(flows) if flows.has(flow) => 0
    some(_) => 1000
    none => 3
  }

  // Going through a handover turns it into a meeting, even for a flow that's already there.
  is_new_meeting = @squares.get(to) is some(flows)
    and flows.any(other => other != flow)
    and not (flows.has(flow) and @is_meeting(to))
  step_cost + if is_new_meeting { 500 } else { 0 }
}

// Whether two kinds of traffic are on this square. A used tray has to end where a clean one begins,
// at the sterilizer and at each chair, so that alone isn't a meeting.
pub fn Traffic.is_meeting(self, square: Square) -> Bool {
  flows = @squares.get(square) else return false
  flows.size > 1 and (flows.has(:visitors) or @passed.has(square) or not @handovers.has(square))
}

// Picks the best arrangement of the counter. The arrangements compete in heats, which can be run
// side by side, and the best of the winners is the best of all.
import ./arrangement { Arrangement, arrangements_of, is_allowed }
import ./grid { Square }
import ./plan { Plan }
import ./survey { Score, Survey, survey }
import ./swaps { keeps_pins, keeps_water }

// Lower is better. It's the swaps' rank, then the number of stations moved, and then their squares.
type Standing = ((Int, Int, Int, Int), Int, (Square, Square, Square, Square))

fn standing_of(plan: Plan, entrant: Arrangement, score: Score) -> Standing {
  corners =
    (entrant.wash.corner, entrant.pack.corner, entrant.sterilize.corner, entrant.store.corner)
  (score.rank(), entrant.moves(plan).size, corners)
}

fn score_of(plan: Plan, entrant: Arrangement) -> Score { survey(plan.rearranged(entrant)).score }

// No entrant ranks ahead of the winner, or wins a tie with it.
spec fn is_unbeaten(plan: Plan, winner: Arrangement, score: Score, rival: Arrangement) -> Bool {
  if score_of(plan, rival) returns rivals_score {
    standing_of(plan, winner, score) <= standing_of(plan, rival, rivals_score)
  }
}

pub type Heat { plan: Plan, entrants: List<Arrangement>, winner: Arrangement, score: Score }
  claim @entrants.has(@winner)
  claim if score_of(@plan, @winner) returns score { score == @score }
  claim every rival in @entrants { is_unbeaten(@plan, @winner, @score, rival) }

pub fn run_heat(plan: Plan, entrants: [Arrangement]) -> Heat {
  scored = entrants.map(entrant => (entrant, score_of(plan, entrant)))
  (winner, score) = scored.min_by(((entrant, score)) => standing_of(plan, entrant, score))
    else panic("a heat has no entrants")
  Heat { plan, entrants, winner, score }
}

// The end of a search of one plan's counter.
pub type Outcome {
  pub readonly plan: Plan,
  pub readonly allowed: Size,
  pub readonly best: Arrangement,
  pub readonly survey: Survey,
}
  // These are on the type, so they hold of any best counter that the page shows.
  claim @allowed == arrangements_of(@plan).size
  claim is_allowed(@plan, @best) and identical(@survey.plan, @plan.rearranged(@best))
  claim every rival: Arrangement {
    if is_allowed(@plan, rival) { is_unbeaten(@plan, @best, @survey.score, rival) }
  }
  claim keeps_pins(@plan, @survey.plan) and keeps_water(@plan, @survey.plan)

// The dentist's own arrangement moves nothing, so it wins any tie.
pub fn Outcome.beats_mine(self) -> Bool { not @best.moves(@plan).is_empty() }

pub fn outcome_of(plan: Plan, heats: [Heat]) -> Outcome {
  // The proof can't follow the heats to the workers and back, so these are checked on every call.
  require heats.all(heat => heat.plan == plan)
  require heats.flat_map(heat => copy heat.entrants) == arrangements_of(plan)

  leading = heats.min_by(heat => standing_of(plan, heat.winner, heat.score))
    else panic("not even the dentist's own arrangement was allowed")
  Outcome {
    plan,
    allowed: arrangements_of(plan).size,
    best: leading.winner,
    survey: survey(plan.rearranged(leading.winner)),
  }
}

// Picks the best arrangement of the counter. The arrangements compete in heats, which can be run
// side by side, and the best of the winners is the best of all.
import ./advice_rules { keeps_pins, keeps_water }
import ./arrangement { Arrangement, arrangements_of, is_allowed, keeps_what_is_fitted }
import ./grid { Square }
import ./kept_routes { arranging_keeps_routes, keeps_routes }
import ./plan { Plan }
import ./survey { Score, Survey, same_floor_same_survey, survey }

// Lower is better. It's the swaps' rank, then the number of stations moved, and then their squares.
type Standing = ((Int, Int, Int, Int), Int, (Square, Square, Square, Square))

fn standing_of(plan: Plan, entrant: Arrangement, score: Score) -> Standing {
  corners =
    (entrant.wash.corner, entrant.pack.corner, entrant.sterilize.corner, entrant.store.corner)
  (score.rank(), entrant.moves(plan).size, corners)
}

fn score_of(plan: Plan, entrant: Arrangement) -> Score { survey(plan.rearranged(entrant)).score }

// No entrant ranks ahead of the winner, or wins a tie with it.
spec fn is_unbeaten(plan: Plan, winner: Arrangement, score: Score, rival: Arrangement) -> Bool {
  if score_of(plan, rival) returns rivals_score {
    standing_of(plan, winner, score) <= standing_of(plan, rival, rivals_score)
  }
}

pub type Heat { plan: Plan, entrants: List<Arrangement>, winner: Arrangement, score: Score }
  claim @entrants.has(@winner)
  claim every entrant in @entrants {
    @plan.has_room_for(entrant) and score_of(@plan, entrant) returns _
  }
  claim if score_of(@plan, @winner) returns score { score == @score }
  claim every rival in @entrants { is_unbeaten(@plan, @winner, @score, rival) }

pub fn run_heat(plan: Plan, entrants: [Arrangement]) -> Heat {
  scored = entrants.map(entrant => (entrant, score_of(plan, entrant)))
  (winner, score) = scored.min_by(((entrant, score)) => standing_of(plan, entrant, score))
    else panic("a heat has no entrants")
  Heat { plan, entrants, winner, score }
}

// The end of a search of one plan's counter.
pub type Outcome {
  pub readonly plan: Plan,
  pub readonly allowed: Size,
  pub readonly best: Arrangement,
  pub readonly survey: Survey,
}
  // These are on the type, so they hold of any best counter that the page shows.
  claim @allowed == arrangements_of(@plan).size
  claim is_allowed(@plan, @best)
  claim identical(@survey.plan, @plan.rearranged(@best))
  claim every rival: Arrangement {
    if is_allowed(@plan, rival) { is_unbeaten(@plan, @best, @survey.score, rival) }
  }
  claim keeps_pins(@plan, @survey.plan) and keeps_water(@plan, @survey.plan)

pub proof fn every_chair_keeps_its_routes(mine: Survey, found: Outcome) {
  require identical(mine.plan, found.plan)
  claim keeps_routes(mine, found.survey)

  arranging_keeps_routes(found.plan, found.best, mine, found.survey)
}

// The dentist's own arrangement moves nothing, so it wins any tie.
pub fn Outcome.beats_mine(self) -> Bool { not @best.moves(@plan).is_empty() }

pub fn outcome_of(plan: Plan, heats: [Heat]) -> Outcome {
  // The proof can't follow the heats to the workers and back, so these are checked on every call.
  entrants = heats.flat_map(heat => copy heat.entrants)
  if entrants != arrangements_of(plan) { panic("the heats aren't all of the arrangements") }
  if not heats.all(heat => heat.plan == plan) { panic("a heat was for another plan") }

  leading = heats.min_by(heat => standing_of(plan, heat.winner, heat.score))
    else panic("not even the dentist's own arrangement was allowed")
  prove every rival: Arrangement {
    is_allowed(plan, rival) == (any heat in heats { heat.entrants.has(rival) })
  }

  prove is_allowed(plan, leading.winner)
  prove every heat in heats { holds_for(heat, plan) } by { heats_hold_for_equal_plans(heat, plan) }
  prove every heat in heats {
    every rival in heat.entrants { is_unbeaten(plan, leading.winner, leading.score, rival) }
  }

  proof keeps_what_is_fitted(plan, leading.winner)
  Outcome {
    plan,
    allowed: entrants.size,
    best: leading.winner,
    survey: survey(plan.rearranged(leading.winner)),
  }
}

spec fn holds_for(heat: Heat, plan: Plan) -> Bool {
  (if score_of(plan, heat.winner) returns score { score == heat.score })
    and (every rival in heat.entrants { is_unbeaten(plan, heat.winner, heat.score, rival) })
}

// A heat that comes back from a worker has a copy of the plan, which is only known to be equal.
proof fn heats_hold_for_equal_plans(heat: Heat, plan: Plan) {
  require heat.plan == plan
  claim holds_for(heat, plan)

  prove every entrant in heat.entrants {
    if score_of(plan, entrant) returns score { score == score_of(heat.plan, entrant) }
  } by {
    equal_plans_score_alike(heat.plan, plan, entrant)
  }
}

proof fn equal_plans_score_alike(a: Plan, b: Plan, entrant: Arrangement) {
  require a == b and a.has_room_for(entrant)
  claim if score_of(a, entrant) returns first {
    if score_of(b, entrant) returns second { first == second }
  }

  if a.rearranged(entrant) returns first {
    if b.rearranged(entrant) returns second { same_floor_same_survey(first, second) }
  }
}

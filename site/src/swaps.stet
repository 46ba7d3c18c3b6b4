// Tries every swap of two stations.
import ./advice_rules { keeps_pins, keeps_water }
import ./piece { Kind, Piece }
import ./plan { Plan, SwapRefusal }
import ./survey { Survey, survey }

pub data Swap { first: Kind, second: Kind }
  where first.is_station() and second.is_station() and first != second

const all_swaps: List<Swap> = [
  Swap { first: :wash, second: :pack },
  Swap { first: :wash, second: :sterilize },
  Swap { first: :wash, second: :store },
  Swap { first: :pack, second: :sterilize },
  Swap { first: :pack, second: :store },
  Swap { first: :sterilize, second: :store },
]

pub data Suggestion { swap: Swap, survey: Survey }
pub data RuledOut { swap: Swap, reason: SwapRefusal }

pub data Trials { suggestions: List<Suggestion> = [], ruled_out: List<RuledOut> = [] }

pub fn try_swaps(plan: Plan) -> Trials {
  // Any two stations are tried, and only once.
  claim every swap: Swap { times_tried(result, swap) == 1 }

  // A suggestion is this plan with the two stations that it names swapped, and nothing else
  // changed.
  claim every tried in result.suggestions { is_swapped(plan, tried.swap, tried.survey.plan) }

  // A swap is ruled out just when there's a reason, and the one that's given is true.
  claim every tried in result.ruled_out { rules_out(plan, tried.swap, tried.reason) }
  claim every tried in result.suggestions { is_allowed(plan, tried.swap) }

  // No suggestion moves a pinned station, or takes one that needs water to a square that has none.
  claim every suggestion in result.suggestions { keeps_pins(plan, suggestion.survey.plan) }
  claim every suggestion in result.suggestions { keeps_water(plan, suggestion.survey.plan) }

  // The best comes first.
  claim every i in 1..result.suggestions.size {
    result.suggestions[i - 1].survey.score.rank() <= result.suggestions[i].survey.score.rank()
  }

  var trials = Trials {}
  for at, swap in all_swaps {
    invariant every pair: Swap {
      times_tried(trials, pair) == all_swaps[..at].count(done => is_same_pair(done, pair))
    }

    swapped = with_swap(plan, swap) catch reason {
      trials.ruled_out.push(RuledOut { swap, reason })
      continue
    }

    trials.suggestions.push(Suggestion { swap, survey: survey(swapped) })
  }

  trials.suggestions.sort_by(suggestion => suggestion.survey.score.rank())
  trials
}

fn with_swap(plan: Plan, swap: Swap) -> Plan {
  claim if succeeds { is_swapped(plan, swap, result) and keeps_water(plan, result) }
  claim if succeeds { is_allowed(plan, swap) and keeps_pins(plan, result) }
  claim if fails SwapRefusal(reason) { rules_out(plan, swap, reason) }

  var swapped = copy plan
  swapped.swap(swap.first, swap.second)
  swapped
}

spec fn times_tried(trials: Trials, swap: Swap) -> Int {
  trials.suggestions.count(tried => is_same_pair(tried.swap, swap))
    + trials.ruled_out.count(tried => is_same_pair(tried.swap, swap))
}

spec fn is_same_pair(a: Swap, b: Swap) -> Bool {
  a == b or (a.first == b.second and a.second == b.first)
}

spec fn is_swapped(before: Plan, swap: Swap, after: Plan) -> Bool {
  after.room == before.room
    and after.partitions == before.partitions
    and after.plumbing == before.plumbing
    and after.is_sterilizer_plumbed == before.is_sterilizer_plumbed
    and after.pins == before.pins
    and after.pieces.size == before.pieces.size
    and (every i, piece in before.pieces {
      after.pieces[i] == Piece { ..piece, kind: partner(swap, piece.kind) else piece.kind }
    })
}

// The station that this one changes places with, if it's one of the two.
spec fn partner(swap: Swap, kind: Kind) -> Kind? {
  if kind == swap.first { swap.second } else if kind == swap.second { swap.first } else { none }
}

spec fn is_allowed(plan: Plan, swap: Swap) -> Bool {
  every reason: SwapRefusal { not rules_out(plan, swap, reason) }
}

spec fn rules_out(plan: Plan, swap: Swap, reason: SwapRefusal) -> Bool {
  match reason {
    :pinned(kind) => partner(swap, kind) is not none and plan.pins.has(kind)
    :missing(kind) => partner(swap, kind) is not none and plan.lacks(kind)
    :would_be_dry(kind) => plan.must_have_water(kind)
      and (any place in plan.pieces {
        place.kind == partner(swap, kind) and not plan.plumbing.has(place.corner)
      })
  }
}

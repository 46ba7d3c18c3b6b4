// Tries every swap of two stations.
import ./piece { Kind }
import ./plan { Plan, SwapRefusal }
import ./survey { Survey, survey }

pub data Swap { first: Kind, second: Kind }
  where first.is_station() and second.is_station() and first != second

const all_swaps: List<Swap> = [
  Swap { first: :wash, second: :pack },
  Swap { first: :wash, second: :sterilize },
  Swap { first: :wash, second: :store },
  Swap { first: :pack, second: :sterilize },
  Swap { first: :pack, second: :store },
  Swap { first: :sterilize, second: :store },
]

pub data Suggestion { swap: Swap, survey: Survey }
pub data RuledOut { swap: Swap, reason: SwapRefusal }

pub data Trials { suggestions: List<Suggestion> = [], ruled_out: List<RuledOut> = [] }

pub fn try_swaps(plan: Plan) -> Trials {
  // Every swap is tried.
  claim every swap in all_swaps {
    result.suggestions.any(tried => tried.swap == swap)
      or result.ruled_out.any(tried => tried.swap == swap)
  }

  // No suggestion takes a station that needs water to a square that has none.
  claim every suggestion in result.suggestions { keeps_water(plan, suggestion.survey.plan) }

  // The best comes first.
  claim every i in 1..result.suggestions.size {
    result.suggestions[i - 1].survey.score.rank() <= result.suggestions[i].survey.score.rank()
  }

  var trials = Trials {}
  for swap in all_swaps {
    var swapped = copy plan
    swapped.swap(swap.first, swap.second) catch reason {
      trials.ruled_out.push(RuledOut { swap, reason })
      continue
    }

    trials.suggestions.push(Suggestion { swap, survey: survey(swapped) })
  }

  trials.suggestions.sort_by(suggestion => suggestion.survey.score.rank())
  trials
}

// This names the stations itself, so that a slip in `needs_water` would break it.
spec fn keeps_water(before: Plan, after: Plan) -> Bool {
  every piece in after.pieces {
    if piece.kind == :wash or (piece.kind == :sterilize and before.is_sterilizer_plumbed) {
      before.pieces.has(piece) or before.plumbing.has(piece.corner)
    }
  }
}

// What the page calls things, and its short phrases.
import ./piece { Kind, Piece }
import ./plan { Plan, Refusal, SwapRefusal }
import ./swaps { Swap }

// A short name, such as "Chair 2" or "Wash".
pub fn name_of(plan: Plan, piece: Piece) -> Text {
  if plan.chair_number(piece) is some(number) { "Chair {number}" } else { piece.kind.label }
}

// A name for the middle of a sentence, such as "chair 2" or "the washing station".
pub fn phrase_for(plan: Plan, piece: Piece) -> Text {
  if plan.chair_number(piece) is some(number) { "chair {number}" } else { "the {piece.kind.noun}" }
}

pub fn describe_refusal(refusal: Refusal) -> Text {
  match refusal {
    :off_the_floor => "There's no room for it that way."
    :in_the_way(kind) => "The {kind.noun} is in the way."
    :across_a_partition => "A partition is in the way."
    :only_one(kind) => "The {kind.noun} has already been placed."
  }
}

// What a change of size has dropped, if anything.
pub fn describe_losses(before: Plan, after: Plan) -> Text? {
  lost_partitions = before.partitions.any(line => not after.partitions.has(line))
  lost_plumbing = before.plumbing.any(square => not after.plumbing.has(square))
  match (lost_partitions, lost_plumbing) {
    (true, true) => "Partitions and plumbing were removed. Undo brings them back."
    (true, false) => "Partitions were removed. Undo brings them back."
    (false, true) => "Plumbing was removed. Undo brings it back."
    (false, false) => none
  }
}

pub fn name_of_swap(swap: Swap) -> Text { "{swap.first.label} and {swap.second.label}" }

pub fn names_of(kinds: [Kind]) -> Text { listed(kinds.map(kind => "{kind.label}")) }

// As in "Wash, Pack and Store".
pub fn listed(words: [Text]) -> Text {
  if words.size < 2 { return words.join("") }
  "{words[..words.size - 1].join(", ")} and {words[words.size - 1]}"
}

pub fn describe_swap_refusal(refusal: SwapRefusal) -> Text {
  match refusal {
    :pinned(kind) => "{kind.label} is pinned"
    :missing(kind) => "{kind.label} hasn't been placed"
    :would_be_dry(kind) => "{kind.label} would have no water"
  }
}

// What's claimed of all three kinds of advice: a swap, the best counter and the move to water.
import ./plan { Plan }

// No pinned station moves or turns.
pub spec fn keeps_pins(before: Plan, after: Plan) -> Bool {
  every piece in before.pieces {
    if before.pins.has(piece.kind) { after.pieces.has(piece) }
  }
}

// A station that needs water stays where it was, or lands on plumbing.
pub spec fn keeps_water(before: Plan, after: Plan) -> Bool {
  every piece in after.pieces {
    if before.must_have_water(piece.kind) {
      before.pieces.has(piece) or before.plumbing.has(piece.corner)
    }
  }
}

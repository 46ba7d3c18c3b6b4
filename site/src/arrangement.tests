import ./examples { Example }
import ./grid { square }
import ./sketch { small_floor, usual_counter, with_pins }

test "the examples' arrangements are counted, with water and with pins" {
  var plan = Example.narrow_floor.plan()
  expect arrangements_of(plan).size == 630
  expect arrangements_of(with_pins(plan, [:sterilize])).size == 60
  expect arrangements_of(with_pins(plan, [:wash, :pack, :sterilize])).size == 5
  expect arrangements_of(with_pins(plan, [:wash, :pack, :sterilize, :store])).size == 1
  plan.set_sterilizer_plumbed(true)
  expect arrangements_of(plan).size == 180
  expect arrangements_of(Example.two_corridors.plan()).size == 336
}

test "a station without its water may stay, but only moves to plumbing" {
  dry = arrangements_of(usual_counter([]))
  expect dry.size == 60 and dry.all(arrangement => arrangement.wash.corner == square(9, 0))
  expect arrangements_of(usual_counter([14])).size == 120
}

test "my own arrangement is the one that moves nothing, and leaves the plan as it is" {
  plan = Example.narrow_floor.plan()
  [mine] = arrangements_of(plan).filter(it => it.moves(plan).is_empty()) else panic("not just one")
  expect plan.rearranged(mine) == plan
}

test "an arrangement leaves worktops behind, and turns only the places that stations take" {
  var plan = small_floor(9, "WPZS", wet: [9])
  for x in [12, 13] {
    plan.put(Piece { kind: :worktop, corner: square(x, 0), facing: :north })
  }

  moved = try arrangements_of(plan)
    .first_where(it => it.moves(plan) == [:pack] and it.pack.corner.x == 12)

  var expected = small_floor(9, "W#ZSP", wet: [9])
  expected.put(Piece { kind: :worktop, corner: square(13, 0), facing: :north })
  expect plan.rearranged(moved) == expected
}

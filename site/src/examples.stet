// Floors to start from.
import ./grid { Direction, edge, square }
import ./piece { Kind, Piece }
import ./plan { Plan, Room }
import ./survey

pub table Example | label: Str {
  narrow_floor    | "The narrow floor"
  two_corridors   | "Two corridors"
  empty_floor     | "An empty floor"
}

pub fn Example.plan(self) -> Plan {
  match self {
    :narrow_floor => narrow_floor()
    :two_corridors => two_corridors()
    :empty_floor => Plan(room)
  }
}

pub fn is_example(plan: Plan) -> Bool {
  Example.all.any(example => plan.looks_like(example.plan()))
}

const room = Room { columns: 20, rows: 8 }

// One corridor serves everyone, and the counter's stations are out of order.
fn narrow_floor() -> Plan {
  var plan = Plan(room)
  place(edit plan, :entrance, 0, 4)
  place(edit plan, :reception, 1, 2)
  place(edit plan, :cabinet, 1, 0)
  for x in [0, 2] { place(edit plan, :bench, x, 7, facing: :north) }
  place(edit plan, :chair, 6, 0, facing: :north)
  place(edit plan, :cabinet, 5, 0, facing: :east)
  partition_down(edit plan, 5, 0, 3)
  place(edit plan, :cabinet, 5, 7, facing: :north)
  for x in [10, 15] {
    place(edit plan, :chair, x + 1, 5)
    place(edit plan, :cabinet, x + 4, 6, facing: :west)
    partition_down(edit plan, x, 5, 8)
  }

  counter(edit plan, 11, [:store, :worktop, :pack, :worktop, :sterilize, :worktop, :wash, :worktop])
  for x in [15, 16, 17] { plan.add_plumbing(square(x, 0)) }
  partition_down(edit plan, 10, 0, 3)
  partition_across(edit plan, 2, 12, 17)
  plan
}

// Staff work behind the chairs and patients come in at their feet, as in many Japanese clinics.
fn two_corridors() -> Plan {
  var plan = Plan(room)
  place(edit plan, :entrance, 0, 6)
  place(edit plan, :reception, 2, 5)
  place(edit plan, :bench, 0, 3, facing: :east)
  place(edit plan, :cabinet, 0, 0)
  for x in [6, 11, 16] {
    place(edit plan, :chair, x, 4)
    place(edit plan, :cabinet, x + 2, 4, facing: :west)
    partition_down(edit plan, x - 1, 4, 7)
  }

  counter(edit plan, 7, [
    :wash, :worktop, :worktop, :pack, :worktop, :worktop, :sterilize, :worktop, :worktop, :store,
  ])
  for x in [7, 8, 13] { plan.add_plumbing(square(x, 0)) }
  plan.set_sterilizer_plumbed(true)
  partition_across(edit plan, 2, 8, 16)
  partition_down(edit plan, 5, 0, 4)
  plan
}

fn place(edit plan: Plan, kind: Kind, x: Int, y: Int, facing: Direction = :south) {
  plan.put(Piece { kind, corner: square(x, y), facing }) catch _ {
    panic("an example's pieces don't fit")
  }
}

fn counter(edit plan: Plan, left: Int, kinds: [Kind]) {
  for offset, kind in kinds { place(edit plan, kind, left + offset, 0) }
}

// A partition down the left of column x.
fn partition_down(edit plan: Plan, x: Int, top: Int, bottom: Int) {
  for y in top..bottom { plan.add_partition(edge(square(x - 1, y), square(x, y))) }
}

// A partition along the top of row y.
fn partition_across(edit plan: Plan, y: Int, left: Int, right: Int) {
  for x in left..right { plan.add_partition(edge(square(x, y - 1), square(x, y))) }
}

test "every route of every example can be walked" (example: Example) {
  found = survey.survey(example.plan())
  expect found.routes.problems.is_empty() and found.score.dry_stations == 0
}

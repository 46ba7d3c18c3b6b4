// Compares the best counter and the move to water with slow models, which are written from the
// rules in README.md and share only `survey` with the real ones.
import random
import ./best_counter { best_of }
import ./grid { Direction, Square, edge, square }
import ./piece { Kind, Piece, stations }
import ./plan { Plan, Room }
import ./sketch { redrawn, with_pins }
import ./survey { survey }
import ./water_move { move_to_water }

// The squares that can be got to from `starts` by way of `open`, without crossing a partition.
fn flood(plan: Plan, starts: [Square], open: Set<Square>) -> List<Square> {
  var found: List<Square> = starts, next = 0
  while next < found.size {
    here = copy found[next]
    for there in here.neighbors() {
      if open.has(there) and not found.has(there) and not plan.partitions.has(edge(here, there)) {
        found.push(there)
      }
    }

    next += 1
  }

  found
}

fn station_of(plan: Plan, kind: Kind) -> Piece {
  plan.find(kind) else panic("a station is missing")
}

// Each piece of the counter that's a place, turned as a station would face there.
fn model_places(plan: Plan) -> List<Piece> {
  tops = plan.pieces.filter(piece => piece.kind == :worktop or stations.has(piece.kind))
  starts = stations.map(kind => station_of(plan, kind).corner)
  joined = flood(plan, starts, Set.of(tops.map(piece => piece.corner)))
  walked = flood(plan, [station_of(plan, :wash).tray_spot().stand], plan.floor().open)

  var places = List<Piece>()
  for piece in tops.filter(top => joined.has(top.corner)) {
    sides: List<Direction> = [piece.facing, :north, :east, :south, :west]
    facing = sides.first_where(side => {
      front = piece.corner.toward(side)
      walked.has(front) and not plan.partitions.has(edge(front, piece.corner))
    }) else continue

    places.push(Piece { ..piece, facing })
  }

  places
}

// Every list of four places that the stations may take, in the order of the sequence.
fn model_choices(plan: Plan) -> List<List<Piece>> {
  var choices: List<List<Piece>> = [[]]
  places = model_places(plan)
  for kind in stations {
    needs_water = kind == :wash or (kind == :sterilize and plan.is_sterilizer_plumbed)
    open = places.filter(
      place => place.kind == kind
        or (not plan.pins.has(kind) and (not needs_water or plan.plumbing.has(place.corner)))
    )
    choices = choices.flat_map(
      taken => open.filter(place => not taken.has(place)).map(place => taken + [place])
    )
  }

  choices
}

fn model_plan(plan: Plan, choice: [Piece]) -> Plan {
  var made = Plan(plan.room)
  for piece in plan.pieces {
    made.put(match choice.find_where(place => place.corner == piece.corner) {
      some(index) => Piece { ..choice[index], kind: stations[index] }
      none => Piece { ..piece, kind: if stations.has(piece.kind) { :worktop } else { piece.kind } }
    })
  }

  for line in plan.partitions { made.add_partition(line) }
  for place in plan.plumbing { made.add_plumbing(place) }
  made.set_sterilizer_plumbed(plan.is_sterilizer_plumbed)
  with_pins(made, plan.pins.keys())
}

fn model_order(plan: Plan, choice: [Piece]) -> List<Int> {
  score = survey(model_plan(plan, choice)).score
  var order: List<Int> = [
    score.dry_stations,
    score.shared + score.doubled_back,
    score.conflicts,
    score.carried,
    0,
  ]
  for index, place in choice {
    if place.kind != stations[index] { order[4] += 1 }
    order.extend([place.corner.x, place.corner.y])
  }

  order
}

// A small floor whose counter bends, breaks and faces any way, with some pins and partitions.
fn draw_clinic(edit dice: random.Rng) -> Plan {
  var plan = Plan(Room { columns: 8, rows: 6 })
  plan.put(Piece { kind: :entrance, corner: square(0, 3) })
  for x in [1, 5] {
    plan.put(Piece { kind: :chair, corner: square(x + dice.below(2), 3) })
  }

  var kinds = stations + List.filled(dice.below(4), Kind.worktop), at = square(dice.below(8), 0)
  dice.shuffle(edit kinds)
  for kind in kinds {
    while at.y > 1 or not plan.room.has(at) or plan.index_at(at) is not none {
      at = if dice.below(2) == 0 { square(dice.below(8), dice.below(2)) } else { at.toward(:east) }
    }

    facing = if kind == :worktop or dice.below(4) == 0 {
      Direction.all[dice.below(4)]
    } else {
      :south
    }

    plan.put(Piece { kind, corner: at, facing })
    if dice.below(2) == 0 { plan.add_plumbing(at) }
  }

  for _ in 0..dice.below(12) {
    from = square(dice.below(8), dice.below(4))
    plan.add_partition(edge(from, from.toward(Direction.all[dice.below(4)])))
  }

  plan.set_sterilizer_plumbed(dice.below(2) == 0)
  with_pins(plan, stations.filter(_ => dice.below(5) == 0))
}

// The search is only offered once a tray has a route.
fn clinic(seed: u32) -> Plan {
  var dice = random.new(seed)
  loop {
    plan = draw_clinic(edit dice)
    if not survey(plan).routes.trays.is_empty() { return plan }
  }
}

test "the best counter is the model's, and has just the routes that my plan has" (seed: u32) {
  set_time_limit(120s)
  plan = clinic(seed)
  (found, choices) = (best_of(plan), model_choices(plan))
  expect found.allowed == choices.size
  expect found.survey.plan == model_plan(plan, try choices.min_by(it => model_order(plan, it)))

  (before, after) = (survey(plan), found.survey)
  expect after.routes.trays.map(route => route.chair)
    == before.routes.trays.map(route => route.chair)
  expect after.routes.visits == before.routes.visits
  expect after.score.compared_with(before.score) == if found.beats_mine() { :better } else { :same }
}

test "the same floor gets the same best counter, however it was drawn" (seed: u32, order: u32) {
  set_time_limit(120s)
  plan = clinic(seed)
  expect best_of(redrawn(plan, order)).best == best_of(plan).best
}

// Counts the rings that spread out from one square, until one has the other.
fn model_walk(plan: Plan, from: Square, to: Square) -> Int {
  var reached = Set.of([from]), steps = 0
  open = plan.floor().open
  while not reached.has(to) {
    for here in reached.keys() {
      for there in here.neighbors() {
        if open.has(there) and not plan.partitions.has(edge(here, there)) { reached.add(there) }
      }
    }

    steps += 1
  }

  steps
}

// Of the allowed arrangements that give the station water and move nothing but it and what it
// displaces, this is the one with the shortest walk.
fn model_move(plan: Plan, index: Int) -> List<Piece>? {
  station = station_of(plan, stations[index])
  if station.kind == :sterilize and not plan.is_sterilizer_plumbed { return none }
  if plan.plumbing.has(station.corner) { return none }

  model_choices(plan)
    .filter(
      choice => plan.plumbing.has(choice[index].corner)
        and (every at, place in choice {
          at == index
            or place.kind
              == if choice[index].kind == stations[at] { station.kind } else { stations[at] }
        })
    )
    .min_by(choice => {
      (corner, front) = (choice[index].corner, choice[index].corner.toward(choice[index].facing))
      (model_walk(plan, station.corner.toward(station.facing), front), corner.x, corner.y)
    })
}

test "the move to water is the model's, and has just the routes that my plan has" (seed: u32) {
  set_time_limit(120s)
  plan = clinic(seed)
  before = survey(plan)
  for index in [0, 2] {
    (found, choice) =
      (move_to_water(before, station_of(plan, stations[index])), model_move(plan, index))
    expect (found is none) == (choice is none)
    (some(move), some(places)) = (found, choice) else continue
    expect move.after == model_plan(plan, places) and move.place.corner == places[index].corner
    expect move.moved() == stations.filter(kind => move.after.find(kind) != plan.find(kind))

    after = survey(move.after)
    expect after.routes.trays.map(route => route.chair)
      == before.routes.trays.map(route => route.chair)
    expect after.routes.visits == before.routes.visits
    expect after.score.dry_stations == before.score.dry_stations - 1
  }
}

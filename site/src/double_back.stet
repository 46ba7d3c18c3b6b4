// The places where the counter's sequence turns back on itself.
import ./floor { Floor, detours_are_no_shorter, fits_colors, walks_go_both_ways }
import ./grid { Square }
import ./piece { Piece, stations }
import ./plan { Plan }

// `station` isn't on the way from the station before it to the one after it. `steps` is half of
// the extra walk, compared with going straight between those two.
pub data DoubleBack { before: Piece, station: Piece, after: Piece, steps: Int }

pub fn find_double_backs(plan: Plan) -> List<DoubleBack> {
  claim are_double_backs(plan, result)

  floor = plan.floor()
  var found = List<DoubleBack>()
  for index in 1..stations.size - 1 {
    before = plan.find(stations[index - 1]) else continue
    station = plan.find(stations[index]) else continue
    after = plan.find(stations[index + 1]) else continue
    steps = (detour(floor, before, station, after) else continue) / 2
    if steps > 0 { found.push(DoubleBack { before, station, after, steps }) }
  }

  found
}

// The length of all the doubling back. Both turns lie on the walk from Pack to Sterilize, one at
// each end, so whatever they add up to beyond its length is the same steps again.
pub fn total_steps_back(plan: Plan, turns: [DoubleBack]) -> Int {
  proved require are_double_backs(plan, turns)
  claim is_total_of(plan, turns, result)
  claim every turn in turns { turn.steps <= result }

  first = turns.first() else return 0
  (pack, sterilizer) = if first.station.kind == :pack {
    (first.station, first.after)
  } else {
    (first.before, first.station)
  }

  walk = distance(plan.floor(), pack, sterilizer) else panic("a turn's stations have no walk")
  prove every turn in turns { 0 < turn.steps <= walk } by {
    turns_fit_both_walks(
      plan.floor(),
      turn.before.tray_spot().stand,
      turn.station.tray_spot().stand,
      turn.after.tray_spot().stand,
    )
  }

  min(turns.sum(turn => turn.steps), walk)
}

// Half of a detour is no longer than the walk to its middle stop, or the walk on from there.
proof fn turns_fit_both_walks(floor: Floor, from: Square, through: Square, to: Square) {
  claim every there: Int, onward: Int, direct: Int {
    if floor.is_distance(from, through, there)
        and floor.is_distance(through, to, onward)
        and floor.is_distance(from, to, direct) {
      there + onward - direct <= 2 * min(there, onward)
    }
  }

  walks_go_both_ways(floor, from, through)
  walks_go_both_ways(floor, through, to)
  detours_are_no_shorter(floor, from, to, through)
  detours_are_no_shorter(floor, through, from, to)
}

// The turns are added together, up to the length of the walk from Pack to Sterilize.
pub spec fn is_total_of(plan: Plan, turns: [DoubleBack], total: Int) -> Bool {
  if turns.is_empty() { return total == 0 }
  any pack: Piece, sterilizer: Piece, walk: Int {
    plan.pieces.has(pack)
      and pack.kind == :pack
      and plan.pieces.has(sterilizer)
      and sterilizer.kind == :sterilize
      and are_apart(plan.floor(), pack, sterilizer, walk)
      and total == min(turns.sum(turn => turn.steps), walk)
  }
}

// Every turn is listed once, and nothing else is.
pub spec fn are_double_backs(plan: Plan, turns: [DoubleBack]) -> Bool {
  (every turn: DoubleBack { turns.has(turn) == is_double_back(plan, turn) })
    and turns.all_distinct(turn => turn.station.kind)
}

// Going by way of the station is longer than going straight past it, by `steps` each way.
spec fn is_double_back(plan: Plan, turn: DoubleBack) -> Bool {
  (turn.before.kind, turn.station.kind, turn.after.kind) is (:wash, :pack, :sterilize)
      | (:pack, :sterilize, :store)
    and plan.pieces.has(turn.before)
    and plan.pieces.has(turn.station)
    and plan.pieces.has(turn.after)
    and turn.steps > 0
    and is_detour(plan.floor(), turn.before, turn.station, turn.after, 2 * turn.steps)
}

spec fn is_detour(floor: Floor, from: Piece, through: Piece, to: Piece, extra: Int) -> Bool {
  any there: Int, onward: Int, direct: Int {
    are_apart(floor, from, through, there)
      and are_apart(floor, through, to, onward)
      and are_apart(floor, from, to, direct)
      and there + onward == direct + extra
  }
}

spec fn are_apart(floor: Floor, from: Piece, to: Piece, steps: Int) -> Bool {
  from.tray_spot().is_free(floor)
    and to.tray_spot().is_free(floor)
    and floor.is_distance(from.tray_spot().stand, to.tray_spot().stand, steps)
}

fn detour(floor: Floor, from: Piece, through: Piece, to: Piece) -> Int? {
  claim every extra: Int {
    is_detour(floor, from, through, to, extra) == (result == extra)
  }

  // So half of it is a whole number of steps.
  claim if result is some(extra) { extra % 2 == 0 }

  there = try distance(floor, from, through)
  onward = try distance(floor, through, to)
  direct = try distance(floor, from, to)
  there + onward - direct
}

fn distance(floor: Floor, from: Piece, to: Piece) -> Int? {
  claim every steps: Int { are_apart(floor, from, to, steps) == (result == steps) }
  claim if result is some(steps) {
    fits_colors(from.tray_spot().stand, to.tray_spot().stand, steps)
  }

  (start, end) = (from.tray_spot(), to.tray_spot())
  if not start.is_free(floor) or not end.is_free(floor) { return none }
  floor.distances_to(end.stand).steps_from(start.stand)
}

// This is why measuring finds the stations that are out of the way: a detour is longer than the
// direct walk just when no shortest walk goes through its middle stop.
pub proof fn longer_just_when_out_of_the_way(
  floor: Floor,
  from: Square,
  through: Square,
  to: Square,
  there: List<Square>,
  onward: List<Square>,
  direct: List<Square>,
) {
  require floor.is_shortest_walk(there, from, through)
    and floor.is_shortest_walk(onward, through, to)
  require floor.is_shortest_walk(direct, from, to)
  claim (there.size + onward.size - 1 > direct.size) == (every squares: List<Square> {
    if floor.is_shortest_walk(squares, from, to) { not squares.has(through) }
  })

  prove floor.is_walk(there + onward[1..], from, to)
  prove every squares: List<Square> {
    every i in 0..squares.size {
      if floor.is_walk(squares, from, to) and squares[i] == through {
        there.size + onward.size - 1 <= squares.size
      }
    }
  } by {
    prove floor.is_walk(squares[..i + 1], from, through)
      and floor.is_walk(squares[i..], through, to)
  }
}

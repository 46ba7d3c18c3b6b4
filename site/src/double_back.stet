// The places where the counter's sequence turns back on itself.
import ./floor { Floor }
import ./piece { Piece, stations }
import ./plan { Plan }

// `station` isn't on the way from the station before it to the one after it, so a tray is carried
// `steps` too far, and the same distance back.
pub data DoubleBack { before: Piece, station: Piece, after: Piece, steps: Int }

pub fn find_double_backs(plan: Plan) -> List<DoubleBack> {
  floor = plan.floor()
  var found = List<DoubleBack>()
  for index in 1..stations.size - 1 {
    before = plan.find(stations[index - 1]) else continue
    station = plan.find(stations[index]) else continue
    after = plan.find(stations[index + 1]) else continue
    steps = (detour(floor, before, station, after) else continue) / 2
    if steps > 0 { found.push(DoubleBack { before, station, after, steps }) }
  }

  found
}

fn detour(floor: Floor, from: Piece, through: Piece, to: Piece) -> Int? {
  there = try distance(floor, from, through)
  onward = try distance(floor, through, to)
  direct = try distance(floor, from, to)
  there + onward - direct
}

fn distance(floor: Floor, from: Piece, to: Piece) -> Int? {
  (start, end) = (from.tray_spot(), to.tray_spot())
  if not start.is_free(floor) or not end.is_free(floor) { return none }
  floor.distances_to(end.stand).steps.get(start.stand)
}

// A floor plan, and the changes that can be made to one.
import json { Json }
import ./arrangement { Arrangement }
import ./floor { Floor }
import ./grid { Edge, Square, square }
import ./piece { Kind, Piece, Spot, stations }

pub const least_columns = 6
pub const most_columns = 30
pub const least_rows = 3
pub const most_rows = 14

pub type Columns = Int where least_columns <= it <= most_columns
pub type Rows = Int where least_rows <= it <= most_rows

pub data Room { columns: Columns, rows: Rows }
pub Room is Json

pub fn Room.has(self, square: Square) -> Bool { 0 <= square.x < @columns and 0 <= square.y < @rows }

pub fn Room.holds(self, piece: Piece) -> Bool {
  claim result == (every place: Square {
    if piece.covers(place) { @has(place) }
  })

  proof if @has(piece.corner) {
    far = Square { x: piece.corner.x + piece.columns() - 1, y: piece.corner.y + piece.rows() - 1 }
    prove piece.covers(far)
    prove if not @has(far) {
      any place: Square { piece.covers(place) and not @has(place) }
    }
  }

  prove piece.covers(piece.corner)
  0 <= piece.corner.x <= @columns - piece.columns() and 0 <= piece.corner.y <= @rows - piece.rows()
}

// A partition can't stand on the outer wall.
pub fn Room.has_edge(self, line: Edge) -> Bool {
  @has(line.first)
    and @has(line.second)
    and line.first.is_beside(line.second)
    and line == grid.edge(line.first, line.second)
}

pub type Refusal = off_the_floor | in_the_way(Kind) | across_a_partition | only_one(Kind)

pub type Plan {
  pub readonly room: Room,
  pub readonly pieces: List<Piece> = [],
  pub readonly partitions: Set<Edge> = Set(),
  pub readonly plumbing: Set<Square> = Set(),
  // Some sterilizers are fed from the mains, and others are filled by hand.
  pub readonly is_sterilizer_plumbed: Bool = false,
  // The stations that are already fitted, which no advice may move.
  pub readonly pins: Set<Kind> = Set(),
}
  claim every piece in @pieces { @room.holds(piece) }
  // allow(slow-guard): Pieces don't overlap, so the size of the room limits their number.
  claim every later in 0..@pieces.size {
    every earlier in 0..later { can_coexist(@pieces[earlier], @pieces[later]) }
  }
  // allow(slow-guard): The size of the room limits the number of partitions too.
  claim every partition in @partitions {
    @room.has_edge(partition) and (every piece in @pieces { not piece.is_cut_by(partition) })
  }
  claim every square in @plumbing { @room.has(square) }
  // allow(slow-guard): There are only four stations to pin.
  claim every kind in @pins {
    kind.is_station() and (any piece in @pieces { piece.kind == kind })
  }

pub Plan is Json

fn can_coexist(a: Piece, b: Piece) -> Bool {
  claim every place: Square {
    if a.covers(place) and b.covers(place) { not result }
  }

  claim if a.kind == b.kind
      and a.kind is :wash | :pack | :sterilize | :store | :reception | :entrance {
    not result
  }

  not a.overlaps(b) and not (a.kind == b.kind and a.kind.is_unique)
}

pub fn Plan.new(room: Room) -> Plan { Plan { room } }

pub fn Plan.find(self, kind: Kind) -> Piece? { @pieces.first_where(piece => piece.kind == kind) }

pub spec fn Plan.lacks(self, kind: Kind) -> Bool {
  every piece in @pieces { piece.kind != kind }
}

pub fn Plan.index_at(self, square: Square) -> Size? {
  @pieces.find_where(piece => piece.covers(square))
}

// Chairs are numbered from 1 in this order, which is the order that they were placed in.
pub fn Plan.chairs(self) -> List<Piece> {
  claim every piece: Piece {
    result.has(piece) == (@pieces.has(piece) and piece.kind == :chair)
  }

  claim result.all_distinct(chair => chair)

  prove every piece in @pieces { piece.covers(piece.corner) }
  @pieces.filter(piece => piece.kind == :chair)
}

pub fn Plan.chair_number(self, piece: Piece) -> Int? {
  @chairs().find(piece).map(index => index + 1)
}

// The two plans differ only in the order that things were drawn in.
pub spec fn is_same_floor(a: Plan, b: Plan) -> Bool {
  a.room == b.room
    and is_permutation(a.pieces, b.pieces)
    and a.partitions == b.partitions
    and a.plumbing == b.plumbing
    and a.is_sterilizer_plumbed == b.is_sterilizer_plumbed
    and a.pins == b.pins
}

// The same floor with everything listed from left to right, which leaves no trace of how it was
// drawn. Its chairs' numbers aren't the ones that the dentist sees.
pub fn Plan.sorted(self) -> Plan {
  claim is_same_floor(result, self)

  Plan {
    ..self,
    pieces: by_corner(@pieces),
    partitions: in_order(@partitions),
    plumbing: in_order(@plumbing),
    pins: in_sequence(@pins),
  }
}

// The dentist can't tell the two apart: they're the same floor, with the same chairs' numbers.
pub fn Plan.looks_like(self, other: Plan) -> Bool {
  @sorted() == other.sorted() and @chairs() == other.chairs()
}

fn by_corner(pieces: [Piece]) -> List<Piece> { pieces.sorted_by(piece => piece.corner) }

fn in_order<T: Key + Copy + Ordered>(items: Set<T>) -> Set<T> { Set.of(items.keys().sorted()) }

fn in_sequence(pins: Set<Kind>) -> Set<Kind> { Set.of(stations.filter(kind => pins.has(kind))) }

pub proof fn same_floor_sorts_alike(a: Plan, b: Plan) {
  require is_same_floor(a, b)
  claim identical(a.sorted(), b.sorted())

  // Pieces don't overlap, so no two of them tie.
  prove every piece in b.pieces { piece.covers(piece.corner) }
  prove b.pieces.all_distinct(piece => piece.corner)

  permutation_sorted(by_corner(a.pieces), by_corner(b.pieces), (x, y) => x.corner < y.corner)
  equal_sets_sort_alike(a.partitions, b.partitions)
  equal_sets_sort_alike(a.plumbing, b.plumbing)
  prove stations.filter(kind => a.pins.has(kind)) == stations.filter(kind => b.pins.has(kind))
}

proof fn equal_sets_sort_alike<T: Key + Copy + Ordered>(a: Set<T>, b: Set<T>) {
  require a == b
  claim identical(a.keys().sorted(), b.keys().sorted())

  same_members_sorted(a.keys().sorted(), b.keys().sorted(), (x, y) => x < y)
}

pub fn Plan.needs_water(self, kind: Kind) -> Bool {
  kind == :wash or (kind == :sterilize and @is_sterilizer_plumbed)
}

// Claims use this in place of `needs_water`, so that a slip there would break them.
pub spec fn Plan.must_have_water(self, kind: Kind) -> Bool {
  kind == :wash or (kind == :sterilize and @is_sterilizer_plumbed)
}

pub spec fn Plan.lacks_water(self, piece: Piece) -> Bool {
  @must_have_water(piece.kind) and not @plumbing.has(piece.corner)
}

// The stations that need water and don't stand on plumbing.
pub fn Plan.dry_stations(self) -> List<Piece> {
  claim result == @pieces.filter(piece => @lacks_water(piece))

  @pieces.filter(piece => @needs_water(piece.kind) and not @plumbing.has(piece.corner))
}

pub fn Plan.floor(self) -> Floor {
  // Nobody walks through a wall, a partition or a piece of furniture, and nothing else stops them.
  claim identical(result.partitions, @partitions)
  claim every place: Square { result.open.has(place) == @is_open(place) }

  var open = Set<Square>()
  for y in 0..@room.rows {
    for x in 0..@room.columns {
      invariant every place: Square {
        open.has(place) == (@is_open(place) and (place.y < y or (place.y == y and place.x < x)))
      }

      if not @pieces.any(piece => piece.blocks(square(x, y))) { open.add(square(x, y)) }
    }
  }

  Floor { open, partitions: @partitions }
}

spec fn Plan.is_open(self, place: Square) -> Bool {
  @room.has(place)
    and (every piece in @pieces { piece.kind == :entrance or not piece.covers(place) })
}

// The routes and their claims both go by `can_step`, so this says what it means on a plan.
pub proof fn a_step_goes_through_nothing(plan: Plan, from: Square, to: Square) {
  claim plan.floor().can_step(from, to)
    == ((to.x - from.x, to.y - from.y) is (0, -1) | (1, 0) | (0, 1) | (-1, 0)
      and plan.is_open(from)
      and plan.is_open(to)
      and not plan.is_partitioned(from, to))
}

// The same goes for `is_free`.
pub proof fn nobody_reaches_over_a_partition(plan: Plan, spot: Spot) {
  require spot.stand.is_beside(spot.reach)
  claim spot.is_free(plan.floor())
    == (plan.is_open(spot.stand) and not plan.is_partitioned(spot.stand, spot.reach))
}

spec fn Plan.is_partitioned(self, a: Square, b: Square) -> Bool {
  @partitions.has(Edge { first: a, second: b }) or @partitions.has(Edge { first: b, second: a })
}

// Puts a piece on the floor, either as a new one or in place of the one at `replacing`.
pub fn Plan.put(edit self, piece: Piece, replacing: Size? = none) {
  require if replacing is some(index) {
    @pieces[index].kind == piece.kind or not @pins.has(@pieces[index].kind)
  }

  claim if fails { identical(self, old self) }
  claim identical(self, Plan { ..old self, pieces: @pieces })
  claim if succeeds {
    if replacing is some(index) {
      @pieces == (old @pieces)[..index] + [piece] + (old @pieces)[index + 1..]
    } else {
      @pieces == old @pieces + [piece]
    }
  }

  // It's only refused if it doesn't fit.
  claim fails
    == (not @room.holds(piece)
      or (any index, other in old @pieces { index != replacing and not can_coexist(piece, other) })
      or (any partition in @partitions { piece.is_cut_by(partition) }))

  if not @room.holds(piece) { fail Refusal.off_the_floor }
  for index, other in @pieces {
    if index == replacing { continue }
    if piece.overlaps(other) { fail Refusal.in_the_way(other.kind) }
    if piece.kind == other.kind and piece.kind.is_unique { fail Refusal.only_one(piece.kind) }
  }

  for partition in @partitions {
    if piece.is_cut_by(partition) { fail Refusal.across_a_partition }
  }

  if replacing is some(index) { @pieces[index] = piece } else { @pieces.push(piece) }
}

// Two parts of the counter change places. This is the dentist's own move, so unlike `swap` it lets
// her move a pinned station, or take one off the plumbing.
pub fn Plan.exchange(edit self, first: Size, second: Size) {
  require first < @pieces.size and second < @pieces.size
  require @pieces[first].kind.is_counter() and @pieces[second].kind.is_counter()

  (a, b) = (copy @pieces[first], copy @pieces[second])
  @pieces[first] = Piece { ..b, kind: a.kind }
  @pieces[second] = Piece { ..a, kind: b.kind }
}

pub fn Plan.remove(edit self, index: Size) {
  removed = @pieces.remove(index)
  _ = @pins.swap_remove(removed.kind)
}

// Pins a station, or takes its pin away. No other piece can have one.
pub fn Plan.toggle_pin(edit self, index: Size) {
  kind = @pieces[index].kind
  if @pins.has(kind) { _ = @pins.swap_remove(kind) } else if kind.is_station() { @pins.add(kind) }
}

// A partition can't stand on the outer wall, or run through the middle of a piece.
pub fn Plan.can_partition(self, line: Edge) -> Bool {
  @room.has_edge(line) and not @pieces.any(piece => piece.is_cut_by(line))
}

pub fn Plan.add_partition(edit self, line: Edge) {
  if @can_partition(line) { @partitions.add(line) }
}

pub fn Plan.remove_partition(edit self, line: Edge) { _ = @partitions.swap_remove(line) }

pub fn Plan.add_plumbing(edit self, square: Square) {
  if @room.has(square) { @plumbing.add(square) }
}

pub fn Plan.remove_plumbing(edit self, square: Square) { _ = @plumbing.swap_remove(square) }

pub fn Plan.set_sterilizer_plumbed(edit self, is_plumbed: Bool) {
  @is_sterilizer_plumbed = is_plumbed
}

// Moves the right and bottom walls. Partitions and plumbing that end up outside are dropped.
pub fn Plan.resize(edit self, room: Room) {
  claim if fails { identical(self, old self) } else { @room == room and @pieces == old @pieces }

  if @pieces.first_where(piece => not room.holds(piece)) is some(outside) {
    fail Refusal.in_the_way(outside.kind)
  }

  @room = room
  @partitions.retain(line => room.has_edge(line))
  @plumbing.retain(square => room.has(square))
}

// Two stations change places. Each takes the other's square, and faces the way that the other did.
pub fn Plan.swap(edit self, first: Kind, second: Kind) {
  require first.is_station() and second.is_station() and first != second
  claim if fails { identical(self, old self) }
  claim identical(self, Plan { ..old self, pieces: @pieces })
  claim if succeeds {
    @pieces
      == (old @pieces).map(piece => Piece { ..piece, kind: exchanged(piece.kind, first, second) })
  }

  // A station that needs water either stays where it was, or lands on plumbing.
  claim every piece in @pieces {
    if @must_have_water(piece.kind) { (old @pieces).has(piece) or @plumbing.has(piece.corner) }
  }

  for kind in [first, second] {
    if @pins.has(kind) { fail SwapRefusal.pinned(kind) }
  }

  for (moving, target) in [(first, second), (second, first)] {
    place = @find(target) else fail SwapRefusal.missing(target)
    if @needs_water(moving) and not @plumbing.has(place.corner) {
      fail SwapRefusal.would_be_dry(moving)
    }
  }

  @pieces = @pieces.map(piece => Piece { ..piece, kind: exchanged(piece.kind, first, second) })
}

pub type SwapRefusal = pinned(Kind) | missing(Kind) | would_be_dry(Kind)

fn exchanged(kind: Kind, first: Kind, second: Kind) -> Kind {
  if kind == first { second } else if kind == second { first } else { kind }
}

// The same plan with the stations on other squares of the counter, and worktops on the rest.
pub fn Plan.rearranged(self, arrangement: Arrangement) -> Plan {
  require @has_room_for(arrangement)
  claim identical(result, Plan { ..self, pieces: result.pieces })
  claim result.pieces == @pieces.map(piece => arrangement.in_place_of(piece))

  Plan { ..self, pieces: @pieces.map(piece => arrangement.in_place_of(piece)) }
}

// Each station has a square to itself, where there's now a station or a worktop.
pub fn Plan.has_room_for(self, arrangement: Arrangement) -> Bool {
  arrangement.is_spread_out()
    and arrangement.stations().all(
      station => @pieces.any(piece => piece.corner == station.corner and piece.kind.is_counter())
    )
}

// Plans for tests, drawn as text.
import random
import ./examples { Example }
import ./grid { Direction, Square, edge, square }
import ./piece { Kind, Piece }
import ./plan { Plan, Room }

// Each letter is the top left square of a piece. Capitals face south, and small letters north.
table kind_of(letter: u8) -> Kind? {
  'C' or 'c' => :chair
  'W' or 'w' => :wash
  'P' or 'p' => :pack
  'Z' or 'z' => :sterilize
  'S' or 's' => :store
  'R' or 'r' => :reception
  'E'        => :entrance
  '#'        => :worktop
  else       => none
}

fn piece_of(letter: u8, corner: Square) -> Piece? {
  Piece {
    kind: try kind_of(letter),
    corner,
    facing: if letter is 'a'..='z' { :north } else { :south },
  }
}

// The washing station stands on plumbing.
pub fn sketch(rows: [Str]) -> Plan {
  var plan = Plan(Room { columns: rows[0].size, rows: rows.size })
  for y, row in rows {
    for x, letter in row.bytes {
      piece = piece_of(letter, square(x, y)) else continue
      plan.put(piece)
      if piece.kind == :wash { plan.add_plumbing(piece.corner) }
    }
  }

  plan
}

// Places pieces in this order, facing south. Columns and rows count from 1, as they do on the page.
pub fn floor_of(pieces: [(Kind, Int, Int)], wet_columns: [Int]) -> Plan {
  var plan = Example.empty_floor.plan()
  for (kind, column, row) in pieces {
    plan.put(Piece { kind, corner: square(column - 1, row - 1) })
  }

  for column in wet_columns { plan.add_plumbing(square(column - 1, 0)) }
  plan
}

// One chair, and a counter along the top wall with its stations in these columns.
pub fn counter_at(wash: Int, pack: Int, sterilize: Int, store: Int) -> Plan {
  pieces: List<(Kind, Int, Int)> = [
    (:entrance, 1, 5), (:chair, 11, 6), (:wash, wash, 1), (:pack, pack, 1),
    (:sterilize, sterilize, 1), (:store, store, 1),
  ]
  floor_of(pieces, [wash])
}

// One chair, and a counter along the top wall that starts in column `left`.
pub fn small_floor(left: Int, counter: Str, wet: [Int]) -> Plan {
  var pieces: List<(Kind, Int, Int)> = [(:entrance, 1, 5), (:chair, 11, 6)]
  for offset, letter in counter.bytes {
    pieces.push((kind_of(letter) else continue, left + offset, 1))
  }

  floor_of(pieces, wet)
}

// The stations are in order in columns 10 to 13, with a worktop at each end.
pub fn usual_counter(wet: [Int]) -> Plan { small_floor(9, "#WPZS#", wet) }

// Like `small_floor`, but the counter is along the bottom wall. So small letters face the room, and
// worktops face the wall.
pub fn bottom_counter(left: Int, counter: Str, wet: [Int]) -> Plan {
  var plan = floor_of([(:entrance, 1, 5)], [])
  plan.put(Piece { kind: :chair, corner: square(10, 0), facing: :north })
  for offset, letter in counter.bytes {
    plan.put(piece_of(letter, square(left - 1 + offset, 7)) else continue)
  }

  for column in wet { plan.add_plumbing(square(column - 1, 7)) }
  plan
}

// A station that hasn't been placed gets no pin.
pub fn with_pins(take plan: Plan, kinds: [Kind]) -> Plan {
  for kind in kinds {
    plan.toggle_pin(plan.pieces.find_where(piece => piece.kind == kind) else continue)
  }

  plan
}

pub fn path(points: [(Int, Int)]) -> List<Square> { points.map(((x, y)) => square(x, y)) }

// A furnished plan with a few things in the way, which is the same for the same seed.
pub fn random_plan(seed: u32) -> Plan {
  var dice = random.new(seed)
  var plan = Plan(Room { columns: 9 + dice.below(4), rows: 6 + dice.below(3) })
  kinds: List<Kind> = [
    :chair, :chair, :wash, :pack, :sterilize, :store, :entrance, :reception, :cabinet,
  ]
  for kind in kinds {
    for _ in 0..20 {
      corner = square(1 + dice.below(plan.room.columns - 2), 1 + dice.below(plan.room.rows - 2))
      plan.put(Piece { kind, corner, facing: Direction.all[dice.below(4)] }) catch _ { continue }
      if dice.below(2) == 0 { plan.add_plumbing(corner) }
      break
    }
  }

  for _ in 0..dice.below(14) {
    at = square(dice.below(plan.room.columns), dice.below(plan.room.rows))
    plan.add_partition(edge(at, at.toward(Direction.all[dice.below(4)])))
  }

  plan.set_sterilizer_plumbed(dice.below(2) == 0)
  plan
}

// A floor with four to eight chairs, and partitions that are several squares long. A piece is only
// put where its trays can be handed over, so that most of the routes can be walked.
pub fn crowded_plan(seed: u32) -> Plan {
  var dice = random.new(seed)
  var plan = Plan(Room { columns: 14 + dice.below(5), rows: 8 + dice.below(3) })
  kinds: List<Kind> = [:wash, :pack, :sterilize, :store, :entrance, :reception, :cabinet, :bench]
  for kind in kinds + List.filled(4 + dice.below(5), Kind.chair) {
    for _ in 0..100 {
      corner = square(dice.below(plan.room.columns), dice.below(plan.room.rows))
      piece = Piece { kind, corner, facing: Direction.all[dice.below(4)] }
      stand = piece.tray_spot().stand
      if not plan.room.has(stand) or plan.index_at(stand) is not none { continue }
      if plan.pieces.any(other => piece.covers(other.tray_spot().stand)) { continue }
      plan.put(piece) catch _ { continue }
      if kind.is_station() and dice.below(4) > 0 { plan.add_plumbing(corner) }
      break
    }
  }

  for _ in 0..dice.below(5) {
    var at = square(dice.below(plan.room.columns), dice.below(plan.room.rows))
    along = Direction.all[dice.below(4)]
    for _ in 0..2 + dice.below(4) {
      plan.add_partition(edge(at, at.toward(along.clockwise())))
      at = at.toward(along)
    }
  }

  plan.set_sterilizer_plumbed(dice.below(2) == 0)
  plan
}

// A crowded floor where partitions keep the trays from some chairs, and the visitors from some.
pub fn obstructed_plan(seed: u32) -> Plan {
  var dice = random.new(seed), plan = crowded_plan(seed)
  for chair in copy plan.chairs() {
    var spots = if dice.below(3) == 0 { chair.visitor_spots() } else { [] }
    if dice.below(3) == 0 { spots.push(chair.tray_spot()) }
    for spot in spots { plan.add_partition(edge(spot.stand, spot.reach)) }
  }

  plan
}

// The same floor, with its pieces, partitions, plumbing and pins drawn in a random order.
pub fn redrawn(plan: Plan, seed: u32) -> Plan {
  var dice = random.new(seed)
  var pieces = copy plan.pieces
  var partitions = plan.partitions.keys()
  var plumbing = plan.plumbing.keys()
  var pins = plan.pins.keys()
  dice.shuffle(edit pieces)
  dice.shuffle(edit partitions)
  dice.shuffle(edit plumbing)
  dice.shuffle(edit pins)

  var other = Plan(plan.room)
  for piece in pieces { other.put(piece) }
  for line in partitions { other.add_partition(line) }
  for place in plumbing { other.add_plumbing(place) }
  other.set_sterilizer_plumbed(plan.is_sterilizer_plumbed)
  with_pins(other, pins)
}

// Names each chair by where it stands, since its number may differ between two drawings of a floor.
pub fn unnumbered(plan: Plan, sentence: Str) -> Text {
  var text: Text = sentence
  for index, chair in reverse plan.chairs() {
    place = "at ({chair.corner.x}, {chair.corner.y})"
    for word in ["Chair", "chair"] { text = text.replace("{word} {index + 1}", "{word} {place}") }
  }

  text
}

// The routes' claims take these squares as given, so here each is written out.
fn mark_at(piece: Piece, place: Square) -> Text {
  if piece.covers(place) { return "#" }
  if piece.visitor_spots().any(spot => spot.stand == place) { return "v" }
  if piece.tray_spot().stand == place { "t" } else { "." }
}

// A piece and the squares around it, where t is for trays and v is for visitors.
fn picture(kind: Kind, facing: Direction) -> Text {
  piece = Piece { kind, corner: square(1, 1), facing }
  var rows = List<Text>()
  for y in 0..piece.rows() + 2 {
    rows.push(List.filled_by(piece.columns() + 2, x => mark_at(piece, square(x, y))).join(""))
  }

  rows.join(" ")
}

test picture {
  :chair, :south     => ".t.. .##. v##. v##v .vv."
  :chair, :west      => ".vv.. v###t v###. .v..."
  :chair, :north     => ".vv. v##v .##v .##. ..t."
  :chair, :east      => "...v. .###v t###v ..vv."
  :reception, :south => ".... .##. .vv."
  :reception, :west  => "... v#. v#. ..."
  :reception, :north => ".vv. .##. ...."
  :reception, :east  => "... .#v .#v ..."
}

test "every station is used from the square that it faces" {
  kind = each(Kind.wash, :pack, :sterilize, :store)
  expect Direction.all.map(facing => picture(kind, facing))
    == [".t. .#. ...", "... .#t ...", "... .#. .t.", "... t#. ..."]
}

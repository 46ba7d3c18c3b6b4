// What each piece looks like from above. Each is drawn around its center, facing south, and is then
// turned.
import icons { Icon }
import ./grid { Direction }
import ./piece { Kind, Piece }
import ./shapes

// Words can't be read in a small drawing, so there the icons take their place.
pub view Furniture(
  piece: Piece,
  number: Int? = none,
  is_dry: Bool = false,
  is_small: Bool = false,
) {
  (x, y) = shapes.center_of(piece)

  <g class="furniture {piece.kind.name}" class.dry={is_dry} transform="translate({x} {y})">
    <g transform="rotate({shapes.degrees_from_south(piece.facing)})">
      <Outline kind={piece.kind}/>
    </g>
    if piece.kind.is_station() or piece.kind == :entrance {
      <g
        class="glyph"
        transform={if is_small { "translate(-21 -23) scale(1.75)" } else { "translate(-12 -22)" }}
      >
        <KindIcon kind={piece.kind}/>
      </g>
      if not is_small { <text y="18">{piece.kind.label}</text> }
    } else if piece.kind == :reception and not is_small {
      <text y="4" transform="rotate({if piece.columns() == 1 { 90 } else { 0 }})">"Reception"</text>
    }
    if number is some(shown) {
      (seat_x, seat_y) = seat_of(piece.facing)
      <text class="chair-number" x={seat_x} y={seat_y + 9}>"{shown}"</text>
    }
  </g>
}

table seat_of(facing: Direction) -> (Int, Int) {
  :south => (-28, -30)
  :west  => (30, -28)
  :north => (28, 30)
  :east  => (-30, 28)
}

view Outline(kind: Kind) {
  match kind {
    :chair => <DentalChair/>
    :wash | :pack | :sterilize | :store | :worktop => {
      <rect class="body" x="-30" y="-30" width="60" height="60"/>
      <path class="front" d="M-30 27.5h60"/>
    }
    :cabinet => {
      <rect class="body" x="-57" y="-27" width="114" height="52" rx="3"/>
      <path class="detail" d="M-57 17h114M0 17v8M-57 -27L57 17M57 -27L-57 17"/>
    }
    :bench => {
      <rect class="body" x="-57" y="-27" width="114" height="50" rx="10"/>
      <path class="detail" d="M-57 -13h114M0 -13v36"/>
    }
    :reception => <path class="body" d="M-58 -26h116v34q0 18 -18 18h-80q-18 0 -18 -18z"/>
    :entrance => <rect class="body" x="-30" y="-30" width="60" height="60" rx="6"/>
  }
}

view DentalChair() {
  <rect class="base" x="-58" y="-88" width="116" height="176" rx="14"/>
  <rect class="unit" x="10" y="-14" width="38" height="62" rx="10"/>
  <circle class="unit" cx="29" cy="4" r="11"/>
  <circle class="detail" cx="29" cy="4" r="3"/>
  <path class="arm" d="M29 -14L36 -50"/>
  <rect class="unit" x="14" y="-72" width="38" height="24" rx="4"/>
  <path class="detail" d="M24 -67v14M33 -67v14M42 -67v14"/>
  <path class="arm" d="M-55 -14v34M-1 -14v34"/>
  <rect class="cushion" x="-43" y="-84" width="30" height="19" rx="8"/>
  <rect class="cushion" x="-52" y="-62" width="48" height="56" rx="15"/>
  <rect class="cushion" x="-51" y="-3" width="46" height="40" rx="9"/>
  <rect class="cushion" x="-48" y="40" width="40" height="42" rx="10"/>
}

pub view KindIcon(kind: Kind) {
  match kind {
    :chair => <Icon name={icons.armchair}/>
    :wash => <Icon name={icons.droplets}/>
    :pack => <Icon name={icons.package}/>
    :sterilize => <Icon name={icons.thermometer}/>
    :store => <Icon name={icons.archive}/>
    :worktop => <Icon name={icons.square}/>
    :cabinet => <Icon name={icons.columns_2}/>
    :bench => <Icon name={icons.sofa}/>
    :reception => <Icon name={icons.concierge_bell}/>
    :entrance => <Icon name={icons.door_open}/>
  }
}

// A plan with its routes.
import ./findings { Finding, findings_of }
import ./furniture { Furniture }
import ./grid
import ./piece { Piece }
import ./plan { Plan, Room }
import ./routes { Route }
import ./shapes { middle, side }
import ./survey { Survey }
import ./traffic { Flow }

// What to pick out. The routes of any other flow or chair fade.
pub data Spotlight { letter: Text? = none, flow: Flow? = none, chair: Piece? = none }

pub view Drawing(
  survey: Survey,
  label: Str,
  spotlight: Spotlight = Spotlight {},
  is_small: Bool = false,
) {
  live findings = findings_of(survey)

  plan = survey.sorted

  <svg
    class="drawing"
    class.thumbnail={is_small}
    viewBox="0 0 {plan.room.columns * side} {plan.room.rows * side}"
    role="img"
    aria-label={label}
  >
    <Ground room={plan.room}/>
    <OuterWall plan={plan}/>
    for finding in @findings { <Band finding={finding} spotlight={spotlight}/> }
    for index, route in survey.routes.visits + survey.routes.trays key index {
      <Lanes route={route} spotlight={spotlight}/>
    }
    for index, piece in plan.pieces key index {
      <Furniture
        piece={piece}
        number={survey.plan.chair_number(piece)}
        is_dry={plan.dry_stations().has(piece)}
        is_small={is_small}
      />
    }
    for index, line in plan.partitions.keys() key index {
      <path class="partition" d={shapes.partition_path(line)}/>
    }
    <Plumbing plan={plan}/>
    for station in plan.pieces.filter(piece => plan.pins.has(piece.kind)) key station.kind {
      <Pin station={station} is_small={is_small}/>
    }
    if not is_small {
      for finding in @findings { <Badge finding={finding}/> }
    }
  </svg>
}

view Ground(room: Room) {
  (width, height) = (room.columns * side, room.rows * side)

  <rect class="ground" width={width} height={height}/>
  for column in 1..room.columns { <path class="grid-line" d="M{column * side} 0v{height}"/> }
  for row in 1..room.rows { <path class="grid-line" d="M0 {row * side}h{width}"/> }
}

view OuterWall(plan: Plan) {
  <rect
    class="wall"
    x="-4"
    y="-4"
    width={plan.room.columns * side + 8}
    height={plan.room.rows * side + 8}
  />
  if plan.find(:entrance) is some(entrance) { <Doorway entrance={entrance} room={plan.room}/> }
}

// An entrance that's against the outer wall makes a gap in it. Elsewhere it stands for a lift.
view Doorway(entrance: Piece, room: Room) {
  outside = entrance.corner.neighbors().first_where(square => not room.has(square)) else return

  <path class="doorway" d={shapes.partition_path(grid.edge(entrance.corner, outside))}/>
}

// The marks are drawn over the furniture, so that they still show under a station.
view Plumbing(plan: Plan) {
  for index, square in plan.plumbing.keys() key index {
    <g class="plumbing" transform="translate({square.x * side} {square.y * side})">
      <rect x="2" y="2" width={side - 4} height={side - 4} rx="3"/>
      <path d="M10 4q6 7 6 10.5a6 6 0 0 1 -12 0q0 -3.5 6 -10.5z"/>
    </g>
  }
}

// A pushpin, which is drawn from its tip. It keeps clear of the plumbing's drop and a turn's
// letter.
view Pin(station: Piece, is_small: Bool) {
  (x, y) = shapes.center_of(station)

  <path
    class="pin {station.kind.name}"
    transform="translate({x + 15} {y + 8}) rotate(25) scale({if is_small { 1.8 } else { 1.0 }})"
    d="M0 0l-1.5 -9h-6.5q0 -4 4 -6v-6q-2 -1 -2 -4h12q0 3 -2 4v6q4 2 4 6h-6.5z"
  />
}

view Lanes(route: Route, spotlight: Spotlight) {
  for index, leg in route.legs key index {
    is_faded = (spotlight.flow is some(flow) and flow != leg.flow)
      or (spotlight.chair is some(chair) and chair != route.chair)
    <g class="lane {leg.flow.name}" class.faded={is_faded}>
      <path class="line" d={shapes.lane_path(leg.flow, leg.squares)}/>
      <path class="arrows" d={shapes.arrows_path(leg.flow, leg.squares)}/>
      for which, end in [leg.squares[0], leg.squares[leg.steps()]] key which {
        (x, y) = shapes.lane_point(leg.flow, end)
        <circle class="stop" cx={x} cy={y} r="5"/>
      }
    </g>
  }
}

// The patch of floor that a finding is about.
view Band(finding: Finding, spotlight: Spotlight) {
  <g class="band" class.lit={spotlight.letter == finding.letter}>
    match finding.subject {
      :conflict(:shared(stretch)) => <path class="stretch" d={shapes.steps_path(stretch.steps)}/>
      :conflict(:crossing(square)) => <circle
        class="crossing"
        cx={middle(square.x)}
        cy={middle(square.y)}
        r="25"
      />
      :double_back(turn) => {
        stand = turn.station.tray_spot().stand
        <circle class="turn" cx={middle(stand.x)} cy={middle(stand.y)} r="27"/>
      }
    }
  </g>
}

// The letter sits toward a corner of its square, clear of the lanes.
view Badge(finding: Finding) {
  (square, across, down) = match finding.subject {
    :conflict(conflict) => (conflict.middle(), -21, 26)
    :double_back(turn) => (turn.station.corner, 23, -27)
  }

  <g
    class="letter"
    class.turning={finding.subject is :double_back(_)}
    transform="translate({middle(square.x) + across} {middle(square.y) + down})"
  >
    <circle r="12"/>
    <text y="5">{finding.letter}</text>
  </g>
}

// A plan with its routes.
import ./furniture { Furniture }
import ./grid
import ./piece { Piece }
import ./plan { Plan, Room }
import ./routes { Leg }
import ./shapes { side }
import ./survey { Survey }

pub view Drawing(survey: Survey, label: Str) {
  plan = survey.plan

  <svg
    class="drawing"
    viewBox="0 0 {plan.room.columns * side} {plan.room.rows * side}"
    role="img"
    aria-label={label}
  >
    <Ground room={plan.room}/>
    <OuterWall plan={plan}/>
    for index, leg in survey.routes.legs() key index { <Lane leg={leg}/> }
    for index, piece in plan.pieces key index {
      <Furniture
        piece={piece}
        number={plan.chair_number(piece)}
        is_dry={plan.dry_stations().has(piece)}
      />
    }
    for index, line in plan.partitions.keys() key index {
      <path class="partition" d={shapes.partition_path(line)}/>
    }
    <Plumbing plan={plan}/>
  </svg>
}

view Ground(room: Room) {
  (width, height) = (room.columns * side, room.rows * side)

  <rect class="ground" width={width} height={height}/>
  for column in 1..room.columns { <path class="grid-line" d="M{column * side} 0v{height}"/> }
  for row in 1..room.rows { <path class="grid-line" d="M0 {row * side}h{width}"/> }
}

view OuterWall(plan: Plan) {
  <rect
    class="wall"
    x="-4"
    y="-4"
    width={plan.room.columns * side + 8}
    height={plan.room.rows * side + 8}
  />
  if plan.find(:entrance) is some(entrance) { <Doorway entrance={entrance} room={plan.room}/> }
}

// An entrance that's against the outer wall makes a gap in it. Elsewhere it stands for a lift.
view Doorway(entrance: Piece, room: Room) {
  outside = entrance.corner.neighbors().first_where(square => not room.has(square)) else return

  <path class="doorway" d={shapes.partition_path(grid.edge(entrance.corner, outside))}/>
}

// The marks are drawn over the furniture, so that they still show under a station.
view Plumbing(plan: Plan) {
  for index, square in plan.plumbing.keys() key index {
    <g class="plumbing" transform="translate({square.x * side} {square.y * side})">
      <rect x="2" y="2" width={side - 4} height={side - 4} rx="3"/>
      <path d="M10 4q6 7 6 10.5a6 6 0 0 1 -12 0q0 -3.5 6 -10.5z"/>
    </g>
  }
}

view Lane(leg: Leg) {
  <g class="lane {leg.flow.name}">
    <path class="line" d={shapes.lane_path(leg.flow, leg.squares)}/>
    <path class="arrows" d={shapes.arrows_path(leg.flow, leg.squares)}/>
    for index, end in [leg.squares[0], leg.squares[leg.steps()]] key index {
      (x, y) = shapes.lane_point(leg.flow, end)
      <circle class="stop" cx={x} cy={y} r="5"/>
    }
  </g>
}

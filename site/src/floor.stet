// Where a person can walk, and how far it is.
import ./grid { Edge, Square, edge }

pub data Floor { open: Set<Square>, partitions: Set<Edge> }

pub fn Floor.can_step(self, from: Square, to: Square) -> Bool {
  from.is_beside(to) and @open.has(from) and @open.has(to) and not @partitions.has(edge(from, to))
}

pub spec fn Floor.is_walk(self, squares: [Square], from: Square, to: Square) -> Bool {
  squares.size > 0
    and squares[0] == from
    and squares[squares.size - 1] == to
    and (every i in 1..squares.size { @can_step(squares[i - 1], squares[i]) })
}

// The number of steps to a goal, from each square that has a way there.
pub type Distances {
  pub readonly floor: Floor,
  pub readonly goal: Square,
  pub readonly steps: Map<Square, Int>,
}
  claim leads_to(@floor, @steps, @goal)
  claim every square, _ in @steps { is_settled(@floor, @steps, square) }

// From any square but the goal, there's a step to a nearer one.
spec fn leads_to(floor: Floor, steps: Map<Square, Int>, goal: Square) -> Bool {
  steps.get(goal) == 0
    and (every square, count in steps {
      count >= 0 and (square == goal or has_way_on(floor, steps, square))
    })
}

// No neighbor is more than one step further from the goal than this square is.
spec fn is_settled(floor: Floor, steps: Map<Square, Int>, square: Square) -> Bool {
  every other: Square {
    if floor.can_step(other, square) { steps.has(other) and steps[other] <= steps[square] + 1 }
  }
}

spec fn has_way_on(floor: Floor, steps: Map<Square, Int>, square: Square) -> Bool {
  any next: Square {
    floor.can_step(square, next) and steps.has(next) and steps[next] < steps[square]
  }
}

// A breadth-first search, outward from the goal.
pub fn Floor.distances_to(self, goal: Square) -> Distances {
  claim result.goal == goal and identical(result.floor, self)

  var steps = Map<Square, Int>(), queue: List<Square> = [goal], head = 0
  steps[goal] = 0
  while head < queue.size {
    invariant head >= 0 and leads_to(self, steps, goal)
    invariant every square in queue { steps.has(square) }
    invariant every square, _ in steps {
      is_settled(self, steps, square) or queue[head..].has(square)
    }

    queue.append(@spread(queue[head], edit steps))
    head += 1
  }

  Distances { floor: self, goal, steps }
}

// Records a way through `here` for each neighbor that has none as short, and returns those
// neighbors.
fn Floor.spread(self, here: Square, edit steps: Map<Square, Int>) -> List<Square> {
  proved require steps.has(here)
  claim is_settled(self, steps, here)
  claim every square: Square {
    steps.get(square)
      == if result.has(square) { some((old steps)[here] + 1) } else { (old steps).get(square) }
  }

  claim every square in result {
    @can_step(square, here)
      and (not (old steps).has(square) or (old steps)[square] > (old steps)[here] + 1)
  }

  further = steps[here] + 1
  reached = here.neighbors().filter(
    neighbor => @can_step(neighbor, here) and (not steps.has(neighbor) or steps[neighbor] > further)
  )
  for neighbor in reached { steps[neighbor] = further }
  reached
}

// The neighbors that a shortest walk from this square can go on to.
pub fn Distances.ways_on(self, from: Square) -> List<Square> {
  steps = @steps.get(from) else return []
  from.neighbors().filter(next => @steps.get(next) == steps - 1 and @floor.can_step(from, next))
}

// Walks to the goal, or returns none if there's no way there. Where several next steps are equally
// short, it takes the one that `cost` likes best, given the walk so far.
pub fn Distances.walk_from(
  self,
  start: Square,
  cost: pure fn([Square], Square) -> Int,
) -> List<Square>? {
  claim if result is some(squares) { @floor.is_shortest_walk(squares, start, @goal) }
  claim if result is none { @floor.is_cut_off(start, @goal) }

  prove every other: List<Square> {
    if @floor.is_walk(other, start, @goal) { @steps.has(start) and @steps[start] < other.size }
  } by {
    no_walk_is_shorter(self, other)
  }

  if not @steps.has(start) { return none }
  var squares: List<Square> = [start], here = start
  while here != @goal {
    invariant @floor.is_walk(squares, start, here)
    invariant @steps.has(here) and squares.size + @steps[here] == @steps[start] + 1

    here = @ways_on(here).min_by(next => cost(squares, next)) else panic("no way leads on")
    squares.push(here)
  }

  squares
}

pub spec fn Floor.is_shortest_walk(self, squares: [Square], from: Square, to: Square) -> Bool {
  @is_walk(squares, from, to)
    and (every other: List<Square> {
      if @is_walk(other, from, to) { squares.size <= other.size }
    })
}

pub spec fn Floor.is_cut_off(self, from: Square, to: Square) -> Bool {
  every squares: List<Square> { not @is_walk(squares, from, to) }
}

proof fn no_walk_is_shorter(distances: Distances, squares: [Square]) {
  require squares.size > 0 and distances.floor.is_walk(squares, squares[0], distances.goal)
  claim distances.steps.has(squares[0]) and distances.steps[squares[0]] < squares.size

  if squares.size > 1 { no_walk_is_shorter(distances, squares[1..]) }
}

// Where a person can walk, and how far it is.
import ./grid { Edge, Square, edge }

pub data Floor { open: Set<Square>, partitions: Set<Edge> }

pub fn Floor.can_step(self, from: Square, to: Square) -> Bool {
  from.is_beside(to) and @open.has(from) and @open.has(to) and not @partitions.has(edge(from, to))
}

pub spec fn Floor.is_walk(self, squares: [Square], from: Square, to: Square) -> Bool {
  squares.size > 0
    and squares[0] == from
    and squares[squares.size - 1] == to
    and (every i in 1..squares.size { @can_step(squares[i - 1], squares[i]) })
}

// The number of steps to a goal, from each square that has a way there.
pub type Distances {
  pub readonly floor: Floor,
  pub readonly goal: Square,
  pub readonly steps: Map<Square, Int>,
}
  claim leads_to(@floor, @steps, @goal)
  claim every square, _ in @steps { is_settled(@floor, @steps, square) }
  claim every _, count in @steps { count < @steps.size }

// From any square but the goal, there's a step to a nearer one.
spec fn leads_to(floor: Floor, steps: Map<Square, Int>, goal: Square) -> Bool {
  steps.get(goal) == 0
    and (every square, count in steps {
      count >= 0 and (square == goal or has_way_on(floor, steps, square))
    })
}

// No neighbor is more than one step further from the goal than this square is.
spec fn is_settled(floor: Floor, steps: Map<Square, Int>, square: Square) -> Bool {
  every other: Square {
    if floor.can_step(other, square) { steps.has(other) and steps[other] <= steps[square] + 1 }
  }
}

spec fn has_way_on(floor: Floor, steps: Map<Square, Int>, square: Square) -> Bool {
  any next: Square {
    floor.can_step(square, next) and steps.has(next) and steps[next] < steps[square]
  }
}

// A breadth-first search, outward from the goal.
pub fn Floor.distances_to(self, goal: Square) -> Distances {
  claim result.goal == goal and identical(result.floor, self)

  var steps = Map<Square, Int>(), queue: List<Square> = [goal], head = 0
  steps[goal] = 0
  while head < queue.size {
    invariant head >= 0 and leads_to(self, steps, goal)
    invariant every square in queue { steps.has(square) }
    invariant every _, count in steps { count < steps.size }
    invariant every square, _ in steps {
      is_settled(self, steps, square) or queue[head..].has(square)
    }

    queue.append(@spread(queue[head], edit steps))
    head += 1
  }

  Distances { floor: self, goal, steps }
}

// Records a way through `here` for each neighbor that has none as short, and returns those
// neighbors.
fn Floor.spread(self, here: Square, edit steps: Map<Square, Int>) -> List<Square> {
  proved require steps.has(here)
  proved require every _, count in steps { count < steps.size }
  claim every _, count in steps { count < steps.size }
  claim is_settled(self, steps, here)
  claim every square: Square {
    steps.get(square)
      == if result.has(square) { some((old steps)[here] + 1) } else { (old steps).get(square) }
  }

  claim every square in result {
    @can_step(square, here)
      and (not (old steps).has(square) or (old steps)[square] > (old steps)[here] + 1)
  }

  further = steps[here] + 1

  // Most neighbors have been reached already, and that's the cheaper test.
  reached = here.neighbors().filter(
    neighbor => not (steps.get(neighbor) is some(known) and known <= further)
      and @can_step(neighbor, here)
  )
  for neighbor in reached { steps[neighbor] = further }
  reached
}

// How far it is to the goal, or none if there's no way there.
pub fn Distances.steps_from(self, start: Square) -> Int? {
  claim if result is some(steps) {
    @floor.is_distance(start, @goal, steps) and fits_colors(start, @goal, steps)
  }

  claim if result is none { @floor.is_cut_off(start, @goal) }

  proof no_walk_is_shorter(self, start)
  proof if @steps.has(start) { some_walk_is_as_short(self, start) }
  prove every squares: List<Square> {
    if @floor.is_walk(squares, start, @goal) { fits_colors(start, @goal, squares.size - 1) }
  } by {
    colors_alternate(@floor, squares, start, @goal)
  }

  @steps.get(start)
}

// The place that takes the fewest steps to reach, or the first such. It's none if there's no way to
// any of them.
pub fn Floor.nearest(self, start: Square, places: [Square]) -> Square? {
  claim if result is none {
    every place in places { @is_cut_off(start, place) }
  }

  // Then it's no use setting out from anywhere that leads here, either.
  claim every origin: Square {
    if result is none and not @is_cut_off(origin, start) {
      every place in places { @is_cut_off(origin, place) }
    }
  }

  claim if result is some(end) { places.has(end) and not @is_cut_off(start, end) }
  claim every steps: Int {
    if result is some(end) and @is_distance(start, end, steps) {
      every place in places { @takes_at_least(steps, start, place) }
    }
  }

  distances = @distances_to(start)
  prove every place in places {
    if distances.steps.get(place) is some(steps) {
      @is_distance(start, place, steps)
    } else {
      @is_cut_off(start, place)
    }
  } by {
    no_walk_is_shorter(distances, place)
    if distances.steps.has(place) { some_walk_is_as_short(distances, place) }
    walks_go_both_ways(self, place, start)
  }

  prove every origin: Square {
    if not @is_cut_off(origin, start) { distances.steps.has(origin) }
  } by {
    no_walk_is_shorter(distances, origin)
  }

  prove every squares: List<Square> {
    if squares.size > 0
        and @is_walk(squares, squares[0], squares[squares.size - 1])
        and distances.steps.has(squares[0]) {
      distances.steps.has(squares[squares.size - 1])
    }
  } by {
    no_walk_leads_out(distances, squares, squares[0], squares[squares.size - 1])
  }

  places.filter(place => distances.steps.has(place)).min_by(place => distances.steps[place])
}

pub spec fn Floor.takes_at_least(self, steps: Int, from: Square, to: Square) -> Bool {
  every squares: List<Square> {
    if @is_walk(squares, from, to) { squares.size > steps }
  }
}

// The neighbors that a shortest walk from this square can go on to.
pub fn Distances.ways_on(self, from: Square) -> List<Square> {
  steps = @steps.get(from) else return []
  from.neighbors().filter(next => @steps.get(next) == steps - 1 and @floor.can_step(from, next))
}

// Walks to the goal, or returns none if there's no way there. Where several next steps are equally
// short, it takes the one that `cost` likes best, given the walk so far.
pub fn Distances.walk_from(
  self,
  start: Square,
  cost: pure fn([Square], Square) -> Int,
) -> List<Square>? {
  claim if result is some(squares) { @floor.is_shortest_walk(squares, start, @goal) }
  claim if result is none { @floor.is_cut_off(start, @goal) }

  proof no_walk_is_shorter(self, start)
  if not @steps.has(start) { return none }
  var squares: List<Square> = [start], here = start
  while here != @goal {
    invariant @floor.is_walk(squares, start, here)
    invariant @steps.has(here) and squares.size + @steps[here] == @steps[start] + 1

    here = @ways_on(here).min_by(next => cost(squares, next)) else panic("no way leads on")
    squares.push(here)
  }

  squares
}

pub spec fn Floor.is_shortest_walk(self, squares: [Square], from: Square, to: Square) -> Bool {
  @is_walk(squares, from, to)
    and (every other: List<Square> {
      if @is_walk(other, from, to) { squares.size <= other.size }
    })
}

pub spec fn Floor.is_distance(self, from: Square, to: Square, steps: Int) -> Bool {
  any squares: List<Square> {
    @is_shortest_walk(squares, from, to) and squares.size == steps + 1
  }
}

pub spec fn Floor.is_cut_off(self, from: Square, to: Square) -> Bool {
  every squares: List<Square> { not @is_walk(squares, from, to) }
}

// It's as far there as it is back.
pub proof fn walks_go_both_ways(floor: Floor, from: Square, to: Square) {
  claim floor.is_cut_off(from, to) == floor.is_cut_off(to, from)
  claim every steps: Int {
    floor.is_distance(from, to, steps) == floor.is_distance(to, from, steps)
  }

  prove every squares: List<Square> {
    if floor.is_walk(squares, from, to) { floor.is_walk(squares.reversed(), to, from) }
  }

  prove every squares: List<Square> {
    if floor.is_walk(squares, to, from) { floor.is_walk(squares.reversed(), from, to) }
  }
}

// Going by way of some other square is never shorter.
pub proof fn detours_are_no_shorter(floor: Floor, from: Square, through: Square, to: Square) {
  claim every there: Int, onward: Int, direct: Int {
    if floor.is_distance(from, through, there)
        and floor.is_distance(through, to, onward)
        and floor.is_distance(from, to, direct) {
      direct <= there + onward
    }
  }

  prove every there: List<Square>, onward: List<Square> {
    if floor.is_walk(there, from, through) and floor.is_walk(onward, through, to) {
      floor.is_walk(there + onward[1..], from, to)
    }
  }
}

// A way to one square and a way on from there make a way to the end.
pub proof fn walks_join(floor: Floor, from: Square, through: Square, to: Square) {
  claim floor.is_cut_off(from, through)
    or floor.is_cut_off(through, to)
    or not floor.is_cut_off(from, to)

  prove every there: List<Square>, onward: List<Square> {
    if floor.is_walk(there, from, through) and floor.is_walk(onward, through, to) {
      not floor.is_cut_off(from, to)
    }
  } by {
    any_walk_will_do(floor, there + onward[1..], from, to)
  }
}

// Two walks together might be too long for a List, but not once their loops are cut out.
proof fn any_walk_will_do(floor: Floor, squares: [Square], from: Square, to: Square) {
  require floor.is_walk(squares, from, to)
  decreases squares.size
  claim not floor.is_cut_off(from, to)

  if squares.size > 1 and squares.all_distinct(square => square) {
    prove every square in squares { floor.open.has(square) }
    pigeonhole(squares, square => square, floor.open.keys())
  }

  prove every later in 0..squares.size {
    every earlier in 0..later {
      if squares[earlier] == squares[later] { not floor.is_cut_off(from, to) }
    }
  } by {
    any_walk_will_do(floor, squares[..earlier] + squares[later..], from, to)
  }
}

// They differ at most in the order of their squares and partitions.
pub spec fn are_alike(a: Floor, b: Floor) -> Bool {
  (every square: Square { a.open.has(square) == b.open.has(square) })
    and (every line: Edge { a.partitions.has(line) == b.partitions.has(line) })
}

pub proof fn alike_floors_have_the_same_walks(a: Floor, b: Floor) {
  require are_alike(a, b)
  claim every from: Square, to: Square { a.is_cut_off(from, to) == b.is_cut_off(from, to) }

  prove every squares: List<Square>, from: Square, to: Square {
    a.is_walk(squares, from, to) == b.is_walk(squares, from, to)
  }
}

proof fn no_walk_is_shorter(distances: Distances, start: Square) {
  claim every squares: List<Square> {
    if distances.floor.is_walk(squares, start, distances.goal) {
      distances.steps.has(start) and distances.steps[start] < squares.size
    }
  } by {
    walk_is_no_shorter(distances, squares)
  }
}

proof fn walk_is_no_shorter(distances: Distances, squares: [Square]) {
  require squares.size > 0 and distances.floor.is_walk(squares, squares[0], distances.goal)
  claim distances.steps.has(squares[0]) and distances.steps[squares[0]] < squares.size

  if squares.size > 1 { walk_is_no_shorter(distances, squares[1..]) }
}

proof fn no_walk_leads_out(distances: Distances, squares: [Square], from: Square, to: Square) {
  require distances.floor.is_walk(squares, from, to) and distances.steps.has(from)
  claim distances.steps.has(to)

  if squares.size > 1 { no_walk_leads_out(distances, squares[1..], squares[1], to) }
}

proof fn some_walk_is_as_short(distances: Distances, start: Square) {
  require distances.steps.has(start)
  decreases distances.steps[start]
  claim any squares: List<Square> {
    distances.floor.is_walk(squares, start, distances.goal)
      and squares.size == distances.steps[start] + 1
  }

  (floor, steps, goal) = (distances.floor, distances.steps, distances.goal)
  if start == goal {
    prove floor.is_walk([start], start, goal)
  } else {
    prove every next: Square {
      if floor.can_step(start, next) and steps.has(next) and steps[next] < steps[start] {
        any squares: List<Square> {
          floor.is_walk(squares, start, goal) and squares.size == steps[start] + 1
        }
      }
    } by {
      some_walk_is_as_short(distances, next)
      prove every rest: List<Square> {
        if floor.is_walk(rest, next, goal) and rest.size == steps[start] {
          floor.is_walk([start] + rest, start, goal)
        }
      }
    }
  }
}

// Each step goes from a black square of a chessboard to a white one, or back.
pub spec fn fits_colors(from: Square, to: Square, steps: Int) -> Bool {
  (from.x + from.y + to.x + to.y + steps).floor_mod(2) == 0
}

proof fn colors_alternate(floor: Floor, squares: [Square], from: Square, to: Square) {
  require floor.is_walk(squares, from, to)
  claim fits_colors(from, to, squares.size - 1)

  if squares.size > 1 { colors_alternate(floor, squares[1..], squares[1], to) }
}

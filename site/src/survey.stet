// All that the page has to say about one layout.
import ./conflicts { Conflicts, are_conflicts_of, conflicts_of }
import ./double_back {
  DoubleBack, are_double_backs, find_double_backs, is_total_of, total_steps_back,
}
import ./piece { Kind, Piece }
import ./plan { Plan, is_same_floor, same_floor_sorts_alike }
import ./route_rules { are_routes_of }
import ./routes { Routes, trace_routes }

pub type Survey {
  // The plan as it was drawn, whose order gives the chairs their numbers.
  pub readonly plan: Plan,
  // The same floor, for anything else that goes by the order of its parts.
  pub readonly sorted: Plan,
  pub readonly routes: Routes,
  pub readonly conflicts: Conflicts,
  pub readonly double_backs: List<DoubleBack>,
  pub readonly score: Score,
}
  // These are on the type, so they hold of any survey that the page shows, whatever made it.
  claim is_same_floor(@sorted, @plan)
  claim are_routes_of(@sorted, @routes)
  claim are_conflicts_of(@routes, @conflicts)
  claim are_double_backs(@sorted, @double_backs)
  claim @score.conflicts == @conflicts.stretches.size + @conflicts.crossings.size
  claim @score.shared == @conflicts.stretches.sum(stretch => stretch.steps.size)
  claim is_total_of(@sorted, @double_backs, @score.doubled_back)
  // No step back counts twice. They're all taken on a tray's third leg, from Pack to Sterilize.
  claim every route in @routes.trays { @score.doubled_back < route.legs[2].squares.size }
  claim every turn in @double_backs { turn.steps <= @score.doubled_back }
  claim @score.carried == @routes.trays.sum(route => route.legs.sum(leg => leg.squares.size - 1))
  claim @score.dry_stations == @sorted.pieces.count(piece => @sorted.lacks_water(piece))

// The lengths are in steps. `carried` is one circuit for each chair's tray.
pub data Score {
  dry_stations: Size,
  conflicts: Size,
  shared: Size,
  doubled_back: Size,
  carried: Size,
}

pub fn survey(plan: Plan) -> Survey {
  claim identical(result.plan, plan) and is_same_floor(result.sorted, plan)

  sorted = plan.sorted()
  routes = trace_routes(sorted)
  conflicts = conflicts_of(routes)
  double_backs = find_double_backs(sorted)
  score = Score {
    dry_stations: sorted.dry_stations().size,
    conflicts: conflicts.count(),
    shared: conflicts.shared_steps(),
    doubled_back: total_steps_back(sorted, double_backs),
    carried: routes.trays.sum(route => route.legs.sum(leg => leg.steps())),
  }

  Survey { plan, sorted, routes, conflicts, double_backs, score }
}

// The order that a floor was drawn in makes no difference to anything that's found.
pub proof fn same_floor_same_survey(a: Plan, b: Plan) {
  require is_same_floor(a, b)
  claim if survey(a) returns first {
    if survey(b) returns second { identical(Survey { ..first, plan: b }, second) }
  }

  same_floor_sorts_alike(a, b)
}

// There are chairs, each has both of its routes, and no station is without the water that it needs.
pub spec fn is_working(survey: Survey) -> Bool {
  not survey.plan.lacks(:chair)
    and has_every_route(survey)
    and (every piece in survey.plan.pieces { not survey.plan.lacks_water(piece) })
}

pub spec fn has_every_route(survey: Survey) -> Bool {
  every piece in survey.plan.pieces {
    if piece.kind == :chair {
      (any route in survey.routes.trays { route.chair == piece })
        and (any route in survey.routes.visits { route.chair == piece })
    }
  }
}

pub proof fn works_unless_stopped(survey: Survey) {
  require every kind: Kind {
    if kind is :chair | :entrance | :wash | :pack | :sterilize | :store {
      not survey.plan.lacks(kind)
    }
  }

  require every problem in survey.routes.problems { problem is :missing(_) }
  require every piece in survey.sorted.pieces { not survey.sorted.lacks_water(piece) }
  claim is_working(survey)

  prove every piece: Piece {
    survey.sorted.pieces.has(piece) == survey.plan.pieces.has(piece)
  }

  prove every kind: Kind { survey.sorted.lacks(kind) == survey.plan.lacks(kind) }
  prove every chair in survey.sorted.chairs() {
    (any route in survey.routes.trays { route.chair == chair })
      and (any route in survey.routes.visits { route.chair == chair })
  }
}

// Lower is better. Length comes before the number of conflicts, since joining two stretches into
// one longer one lowers that number without helping anyone.
pub fn Score.rank(self) -> (Int, Int, Int, Int) {
  (@dry_stations, @shared + @doubled_back, @conflicts, @carried)
}

pub table Verdict | label: Str {
  better          | "Better"
  same            | "No different"
  worse           | "Worse"
}

pub fn Score.compared_with(self, other: Score) -> Verdict {
  // `beats` spells the order out, so that a slip in `rank` would break this.
  claim (result == :better) == beats(self, other) and (result == :worse) == beats(other, self)

  // No saving of floor makes up for a station without water, and worse all round is never better.
  claim if result == :better {
    @dry_stations <= other.dry_stations
      and (@dry_stations < other.dry_stations
        or @conflicts < other.conflicts
        or @shared < other.shared
        or @doubled_back < other.doubled_back
        or @carried < other.carried)
  }

  if @rank() < other.rank() { :better } else if @rank() == other.rank() { :same } else { :worse }
}

spec fn beats(a: Score, b: Score) -> Bool {
  if a.dry_stations != b.dry_stations { return a.dry_stations < b.dry_stations }
  extra_length = a.shared + a.doubled_back - b.shared - b.doubled_back
  if extra_length != 0 { return extra_length < 0 }
  if a.conflicts != b.conflicts { a.conflicts < b.conflicts } else { a.carried < b.carried }
}

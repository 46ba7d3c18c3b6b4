import ./examples { Example }
import ./grid { edge, meters, square }
import ./piece { stations }
import ./sketch { bottom_counter, small_floor, usual_counter, with_pins }

// The whole search, in small heats and without workers.
pub fn best_of(plan: Plan) -> Outcome {
  outcome_of(plan, arrangements_of(plan).chunks(7).list().map(entrants => run_heat(plan, entrants)))
}

// How many were allowed, the columns of Wash, Pack, Sterilize and Store, and the figures.
fn summary(plan: Plan) -> Text {
  found = best_of(plan)
  columns = found.best.stations().map(station => "{station.corner.x + 1}").join(" ")
  score = found.survey.score
  lengths = [score.shared, score.doubled_back, score.carried].map(meters).join(", ")
  "{found.allowed}: {columns}: {score.conflicts}, {lengths}"
}

fn has_none_better(plan: Plan, allowed: Int) -> Bool {
  found = best_of(plan)
  found.allowed == allowed and found.survey.plan == plan
}

test "on the narrow floor, moving Sterilize wins its tie with moving Pack" {
  set_time_limit(120s)
  var plan = Example.narrow_floor.plan()
  expect summary(plan) == "630: 18 14 13 12: 4, 2.4 m, 0.0 m, 36.0 m"
  expect has_none_better(best_of(plan).survey.plan, 630)
  plan.set_sterilizer_plumbed(true)
  expect summary(plan) == "180: 18 17 16 12: 4, 2.4 m, 0.0 m, 36.0 m"
  expect has_none_better(Example.two_corridors.plan(), 336)
}

test "pinned stations stay, and the others go round them" {
  plan = Example.narrow_floor.plan()
  expect summary(with_pins(plan, [:sterilize])) == "60: 18 17 16 12: 4, 2.4 m, 0.0 m, 36.0 m"
  expect summary(with_pins(plan, [:wash, :pack, :sterilize]))
    == "5: 18 14 16 19: 4, 3.6 m, 1.2 m, 48.0 m"
}

test "the best counter uses worktops, but only those that are joined and can be reached" {
  var plan = small_floor(9, "##PWZS", wet: [9, 12])
  expect summary(plan) == "120: 9 11 12 13: 0, 0.0 m, 0.0 m, 8.4 m"
  expect has_none_better(small_floor(9, "#.PWZS", wet: [9, 12]), 6)

  var parted = copy plan
  parted.add_partition(edge(square(9, 0), square(10, 0)))
  expect has_none_better(parted, 6)

  for y in [0, 1] { plan.add_partition(edge(square(7, y), square(8, y))) }
  for x in [8, 9] { plan.add_partition(edge(square(x, 1), square(x, 2))) }
  plan.add_partition(edge(square(9, 1), square(10, 1)))
  expect has_none_better(plan, 6)
}

test "bringing Wash to water is worth a conflict" {
  expect has_none_better(usual_counter([]), 60)
  expect summary(usual_counter([14])) == "120: 14 11 10 9: 1, 0.0 m, 0.0 m, 9.6 m"
}

test "a station that takes the place of a worktop facing the wall faces the room" {
  plan = bottom_counter(10, "pwzs##", wet: [11])
  expect summary(plan) == "60: 11 12 13 14: 0, 0.0 m, 0.0 m, 7.2 m"
  best = best_of(plan).survey.plan
  expect stations.all(kind => best.find(kind)?.facing == :north)
}

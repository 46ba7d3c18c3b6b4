import random
import ./grid { square }
import ./piece { stations }
import ./sketch { counter_at, random_plan, redrawn, sketch, with_pins }
import ./survey { Score }

// The chair's trays are handed over at the left end of the counter's aisle.
fn office(counter: Str) -> Plan {
  sketch([counter, "........", "C.......", "........", "........"])
}

fn names(trials: Trials) -> List<Text> {
  trials.suggestions.map(tried => "{tried.swap.first.name} {tried.swap.second.name}")
}

test "a layout's score is worked out from its routes" {
  // Used trays go out to column 6 and back to 5, and clean ones on to 7 and all the way home.
  expected = Score { dry_stations: 0, conflicts: 1, shared: 6, doubled_back: 1, carried: 16 }
  expect survey(office("....WZPS")).score == expected
}

test "the swap that straightens the counter comes first" {
  trials = try_swaps(office("....SPZW"))
  expect names(trials)[0] == "pack sterilize"
  expect trials.suggestions[0].survey.score.doubled_back == 0
  expect trials.suggestions[0].survey.plan.find(:pack)?.corner == square(6, 0)
}

// Along a straight counter, a step from Pack to Sterilize goes back if it undoes one from Wash to
// Pack, or if one from Sterilize to Store undoes it.
fn steps_retraced(found: Survey) -> Int {
  [_, to_pack, to_sterilize, to_store, _] = found.routes.trays[0].legs else panic("not a circuit")
  var count = 0
  for i in 1..to_sterilize.squares.size {
    step = to_sterilize.squares[i - 1..=i]
    if [to_pack, to_store].any(leg => step.all(place => leg.squares.has(place))) { count += 1 }
  }

  count
}

test "each step that's retraced counts once, for a straight counter and its swaps" (seed: u32) {
  var columns = List.filled_by(20, i => i + 1), dice = random.new(seed)
  dice.shuffle(edit columns)
  var plan = counter_at(columns[0], columns[1], columns[2], columns[3])
  for column in columns[..4] { plan.add_plumbing(square(column - 1, 0)) }
  layouts = [survey(plan)] + try_swaps(plan).suggestions.map(tried => copy tried.survey)
  expect layouts.size == 7
  for layout in layouts { expect layout.score.doubled_back == steps_retraced(layout) }
}

// Everything but the order that the plan was drawn in.
fn expect_alike(a: Survey, b: Survey) {
  expect a.sorted == b.sorted and a.routes == b.routes and a.conflicts == b.conflicts
  expect a.double_backs == b.double_backs and a.score == b.score
}

fn five_chairs(counter: Str) -> Plan {
  sketch([counter, "..........", "C.C.C.C.C.", "..........", "..........", ".........E"])
}

test "with five chairs, each suggestion is the survey of the counter that it names" {
  trials = try_swaps(five_chairs("..WZPS...."))
  counters: List<(Text, Text)> = [
    ("pack sterilize", "..WPZS...."), ("pack store", "..WZSP...."),
    ("sterilize store", "..WSPZ...."),
  ]
  expect trials.suggestions.size == 3
  for (name, counter) in counters {
    (found, expected) =
      (trials.suggestions[try names(trials).find(name)].survey, survey(five_chairs(counter)))
    expect_alike(found, expected)
    expect found.routes.trays.size == 5
  }
}

test "the washing station only moves to plumbing" {
  var plan = office("....WZPS")
  expect try_swaps(plan).ruled_out.map(tried => tried.reason)
    == List.filled(3, SwapRefusal.would_be_dry(:wash))
  plan.add_plumbing(square(7, 0))
  expect names(try_swaps(plan)).sorted()
    == ["pack sterilize", "pack store", "sterilize store", "wash store"]
}

test "a plumbed-in sterilizer only moves to plumbing too" {
  var plan = office("....WZPS")
  plan.add_plumbing(square(5, 0))
  plan.set_sterilizer_plumbed(true)
  expect names(try_swaps(plan)).sorted() == ["pack store", "wash sterilize"]
}

test "a swap that brings a dry washing station to water beats any other" {
  var plan = office("....SZPW")
  plan.remove_plumbing(square(7, 0))
  plan.add_plumbing(square(5, 0))
  expect names(try_swaps(plan))[0] == "wash sterilize"
}

test "a pin is given as the reason before water, and the earlier station first" {
  trials = try_swaps(with_pins(office("....WZPS"), [:store, :pack]))
  reasons: List<SwapRefusal> = [
    :pinned(:pack), :would_be_dry(:wash), :pinned(:store), :pinned(:pack), :pinned(:pack),
    :pinned(:store),
  ]
  expect trials.ruled_out.map(tried => tried.reason) == reasons
}

test "a pin takes away its station's swaps, and leaves the others as they were" (
  seed: u32,
  which: u8,
) {
  (plan, kind) = (random_plan(seed), stations[which % 4])
  others =
    try_swaps(plan).suggestions.filter(it => it.swap.first != kind and it.swap.second != kind)
  expect try_swaps(with_pins(plan, [kind])).suggestions.map(it => (it.swap, it.survey.score))
    == others.map(it => (it.swap, it.survey.score))
}

test "there's no swap with a station that hasn't been placed" {
  trials = try_swaps(office("....WZP."))
  expect trials.ruled_out.count(tried => tried.reason == :missing(:store)) == 3
}

test "a swap is ruled out only for water, and never loses a route" (seed: u32) {
  plan = random_plan(seed)
  (trials, before) = (try_swaps(plan), survey(plan))
  for tried in trials.ruled_out {
    :would_be_dry(kind) = tried.reason else continue
    other = if kind == tried.swap.first { tried.swap.second } else { tried.swap.first }
    expect plan.needs_water(kind)
      and plan.find(other) is some(place)
      and not plan.plumbing.has(place.corner)
  }

  for tried in trials.suggestions {
    // So one warning of missing routes is true of all the layouts.
    after = tried.survey.routes
    expect after.trays.map(route => route.chair) == before.routes.trays.map(route => route.chair)
    expect after.visits.map(route => route.chair) == before.routes.visits.map(route => route.chair)
    expect tried.survey.score.dry_stations <= before.score.dry_stations
  }
}

test "the same floor gets the same swaps, however it was drawn" (seed: u32, order: u32) {
  plan = random_plan(seed)
  (first, second) = (try_swaps(plan), try_swaps(redrawn(plan, order)))
  expect names(first) == names(second) and first.ruled_out == second.ruled_out
  for index, tried in first.suggestions {
    other = second.suggestions[index].survey
    expect_alike(tried.survey, other)
  }
}

test "between layouts that share as much floor, fewer conflicts beat less carrying" {
  tidy = Score { dry_stations: 0, conflicts: 1, shared: 3, doubled_back: 1, carried: 90 }
  expect tidy.compared_with(Score { ..tidy, conflicts: 2, carried: 50 }) == :better
  expect tidy.compared_with(Score { ..tidy, carried: 89 }) == :worse
  expect tidy.compared_with(Score { ..tidy, shared: 4, doubled_back: 0 }) == :same
}

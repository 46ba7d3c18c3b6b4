// No claim says what a view draws, so these read the page back, for floors that are busier than the
// examples.
import json
import test_tabs { BrowserTab, css }
import ./acting { figures, open_plan, totals }
import ./grid { edge, meters, square }
import ./piece { Kind, Piece, stations }
import ./plan { Plan, Room }
import ./routes { Route }
import ./shapes
import ./sketch { crowded_plan, obstructed_plan }
import ./survey { Score, survey }

with test_tabs

// These have from four to seven tray routes. Two have a dry station, and two a swap that's ruled
// out.
fn a_crowded_plan() -> Plan { crowded_plan(u32(each(1, 2, 6, 11))) }

fn figures_of(score: Score) -> List<Text> {
  ["{score.conflicts}", meters(score.shared), meters(score.doubled_back), meters(score.carried)]
}

test "the report and the drawing have each of a crowded floor's routes and findings" {
  set_time_limit(120s)
  plan = a_crowded_plan()
  (tab, found) = (open_plan(plan), survey(plan))
  expect found.routes.trays.size > 3 and totals(tab) == figures_of(found.score)[..3]

  stretches = found.conflicts.stretches.map(stretch => stretch.steps.size).sorted().reversed()
  lengths = stretches + found.double_backs.map(turn => turn.steps)
  expect tab.texts(css(".findings .length")) == lengths.map(meters)
  expect tab.count(css(".findings li")) == lengths.size + found.conflicts.crossings.size
  expect tab.count(css(".board .stretch")) == stretches.size
  expect tab.count(css(".board .crossing")) == found.conflicts.crossings.size
  expect tab.count(css(".board .lane")) == found.routes.legs().size

  var itineraries = List<Text>()
  for index, chair in plan.chairs() {
    route = found.routes.trays.first_where(it => it.chair == chair) else continue
    (name, legs) = ("Chair {index + 1}", route.legs.map(leg => meters(leg.steps())))
    itineraries.push(
      "{name} {legs[0]} Wash {legs[1]} Pack {legs[2]} Sterilize {legs[3]} Store {legs[4]} {name}"
    )
  }

  expect tab.texts(css(".itineraries ol")) == itineraries
}

data Tried { name: Text, plan: Plan, score: Score }

// The swaps that keep the water, best first. They're made as a drag would make them, and not by the
// code that suggests them.
fn swaps_by_hand(plan: Plan) -> List<Tried> {
  var allowed = List<Tried>()
  for index, first in stations {
    for second in stations[index + 1..] {
      var swapped = copy plan
      swapped.exchange(index_of(plan, first), index_of(plan, second))
      if swapped.dry_stations().any(piece => piece.kind == first or piece.kind == second) {
        continue
      }

      allowed.push(Tried {
        name: "{first.label} and {second.label}",
        plan: swapped,
        score: survey(swapped).score,
      })
    }
  }

  allowed.sorted_by(tried => tried.score.rank())
}

fn index_of(plan: Plan, kind: Kind) -> Size {
  plan.pieces.find_where(piece => piece.kind == kind) else panic("a station is missing")
}

fn downloaded_plan(tab: BrowserTab) -> Plan? {
  tab.click("Download")
  json.try_decode<Plan>((try tab.downloads().last()).text())
}

test "a crowded floor's advice is what making each swap by hand gives" {
  set_time_limit(120s)
  plan = a_crowded_plan()
  (tab, before, tried) = (open_plan(plan), survey(plan).score, swaps_by_hand(plan))
  rows = tab.texts(css("tbody tr"))
  expect rows.size == 6 and rows[tried.size..].all(row => row.contains("would have no water"))
  expect rows[..tried.size] == tried.map(
    it => "{it.name} {it.score.compared_with(before).label} {figures_of(it.score).join(" ")} Swap"
  )

  expect tab.texts(css(".layout h3")) == ["As drawn"] + tried[..2].map(it => "Swap {it.name}")
  for index, score in [before, tried[0].score, tried[1].score] {
    expect figures(tab, ".layout:nth-child({index + 1})")[..4] == figures_of(score)
  }

  expect tab.texts(css(".verdict"))[0]
    == if tried[0].score.rank() < before.rank() {
      "Yes. The best is to swap {tried[0].name}."
    } else {
      "No single swap improves on this layout."
    }

  tab.click("Use the layout with {tried[1].name} swapped")
  expect totals(tab) == figures_of(tried[1].score)[..3]
  expect downloaded_plan(tab)?.sorted() == tried[1].plan.sorted()
}

test "each layout that's printed is drawn with its own routes and conflicts" {
  set_time_limit(120s)
  plan = a_crowded_plan()
  (tab, tried) = (open_plan(plan), swaps_by_hand(plan))
  for index, layout in [plan, tried[0].plan, tried[1].plan] {
    (card, found) = (".layout:nth-child({index + 1})", survey(layout))
    expect tab.count(css("{card} .lane")) == found.routes.legs().size
    expect tab.count(css("{card} .band")) == found.score.conflicts + found.double_backs.size
    for leg in found.routes.trays[0].legs {
      line = shapes.lane_path(leg.flow, leg.squares)
      expect tab.count(css("{card} .lane.{leg.flow.name} .line[d='{line}']")) > 0
    }
  }
}

// The numbers in the warning's sentences about one kind of route.
fn chairs_named(warning: Str, route: Str) -> List<Int> {
  sentences = warning.split('.').list().filter(sentence => sentence.contains(route))
  sentences.join(" ")
    .replace("'", " ")
    .replace(",", " ")
    .words()
    .list()
    .filter_map(word => word.to_int())
    .sorted()
}

fn chairs_without(plan: Plan, routes: [Route]) -> List<Int> {
  plan.chairs()
    .filter(chair => routes.all(route => route.chair != chair))
    .filter_map(chair => plan.chair_number(chair))
}

test "whenever swaps are shown, the warning names just the routes that each layout lacks" {
  set_time_limit(120s)
  plan = obstructed_plan(u32(each(0..10)))
  tab = open_plan(plan)
  warning = tab.texts(css("#swaps .alert")).join(" ")
  if tab.count(css(".layout, table")) == 0 {
    expect warning == ""
    return
  }

  for layout in [plan] + swaps_by_hand(plan).map(tried => copy tried.plan) {
    routes = survey(layout).routes
    expect chairs_named(warning, "tray") == chairs_without(plan, routes.trays)
    expect chairs_named(warning, "visitor") == chairs_without(plan, routes.visits)
  }
}

// A proof says nothing about a call that panics, as a search that went too deep would.
test "the page traces a corridor that winds through the whole of the largest floor" {
  set_time_limit(120s)
  var plan = Plan(Room { columns: 30, rows: 14 })
  for x, kind in stations { plan.put(Piece { kind, corner: square(x, 0) }) }
  plan.add_plumbing(square(0, 0))
  plan.put(Piece { kind: :entrance, corner: square(0, 2) })
  plan.put(Piece { kind: :chair, corner: square(28, 11) })

  // Every column from 4 to 26 is a lane of its own, which opens at the other end from the last.
  for x in 4..=27 {
    for y in 0..14 {
      if y != if x % 2 == 0 { 13 } else { 0 } {
        plan.add_partition(edge(square(x - 1, y), square(x, y)))
      }
    }
  }

  // It's 11 steps to the first lane, 14 along each of the 23, and 16 more to Wash.
  tab = open_plan(plan)
  expect tab.texts(css(".itineraries ol"))
    == ["Chair 1 209.4 m Wash 0.6 m Pack 0.6 m Sterilize 0.6 m Store 207.6 m Chair 1"]

  // All three kinds of traffic share the lanes, and that's one conflict.
  expect tab.count(css(".board .stretch")) == 1
}

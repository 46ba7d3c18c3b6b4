// The same floor gets the same answers, whatever order it was drawn in.
import json
import test_tabs { BrowserTab, css, open_tab }
import ./acting { drag, figures, open_file, open_plan, press_at, totals }
import ./examples { Example }
import ./grid { edge, square }
import ./piece { Kind, Piece }
import ./plan { Plan }
import ./sketch { floor_of, random_plan, redrawn, unnumbered }
import ./survey { survey }

with test_tabs

fn three_chairs(columns: [Int]) -> Plan {
  others: List<(Kind, Int, Int)> = [
    (:entrance, 1, 5), (:wash, 11, 1), (:sterilize, 12, 1), (:pack, 13, 1), (:store, 14, 1),
  ]
  floor_of(others + columns.map(column => (Kind.chair, column, 6)), [11, 12, 13, 14])
}

fn figures_and_advice(tab: BrowserTab) -> List<Text> {
  totals(tab) + tab.texts(css(".verdict, .layout h3, .layout .value, tbody tr"))
}

// An attribute of each of the plan's marks of one kind, from the bottom layer to the top.
fn drawn(tab: BrowserTab, mark: Str, attribute: Str) -> List<Text> {
  var values = List<Text>()
  for position in 1..=tab.count(css(".board .drawing > *")) {
    target = css(".board .drawing > :nth-child({position}){mark}")
    if tab.count(target) == 0 { continue }
    values.push(tab.attribute(target, attribute) else panic("{mark} has no {attribute}"))
  }

  values
}

// The report, the advice and each layer of the drawing.
fn all_shown(plan: Plan, browser: Str) -> List<Text> {
  tab = open_plan(plan, browser: browser)
  var shown =
    tab.texts(css(".report")).map(text => unnumbered(plan, text)) + figures_and_advice(tab)
  for mark in [".lane .line", ".band .stretch", ".partition"] { shown += drawn(tab, mark, "d") }
  for mark in [".furniture", ".plumbing", ".letter"] { shown += drawn(tab, mark, "transform") }
  shown
}

// Reading a whole page back is slow, so it's swaps.tests and warnings.tests that try many floors.
test "the page shows the same floor alike, however it was drawn" {
  set_time_limit(120s)
  seed = u32(each(0..10))
  plan = random_plan(seed)
  expect all_shown(redrawn(plan, seed), "redrawn") == all_shown(plan, "original")
}

test "a chair that's removed and put back changes nothing but the chairs' numbers" {
  tab = open_tab("/")
  (before, routes) = (figures_and_advice(tab), drawn(tab, ".lane .line", "d"))
  findings = tab.texts(css(".findings li"))
  expect before[..3] == ["5", "3.6 m", "1.2 m"] and routes.size == 21

  press_at(tab, 6.5, 1.5)
  tab.click("Remove")
  tab.click("Add chair")
  for _ in 0..2 { tab.press("r") }
  press_at(tab, 7.0, 1.5)
  expect tab.is_visible("Chair 3, column 7, row 1, facing north")
  expect figures_and_advice(tab) == before
  expect drawn(tab, ".lane .line", "d") == routes
  expect tab.texts(css(".board .chair-number")) == ["3", "1", "2"]
  expect tab.texts(css(".findings li")) == findings.map(
    text => text
      .replace("Chair 1", "#")
      .replace("Chair 2", "Chair 1")
      .replace("Chair 3", "Chair 2")
      .replace("#", "Chair 3")
  )
  expect tab.texts(css(".itineraries ol")) == [
    "Chair 1 5.4 m Wash 2.4 m Pack 1.2 m Sterilize 2.4 m Store 1.8 m Chair 1",
    "Chair 2 2.4 m Wash 2.4 m Pack 1.2 m Sterilize 2.4 m Store 4.8 m Chair 2",
    "Chair 3 7.2 m Wash 2.4 m Pack 1.2 m Sterilize 2.4 m Store 3.6 m Chair 3",
  ]
}

test "putting a chair back doesn't add shared floor to the two corridors" {
  tab = open_plan(Example.two_corridors.plan())
  before = figures_and_advice(tab)
  expect totals(tab)[1] == "0.6 m"

  press_at(tab, 6.5, 5.5)
  tab.click("Remove")
  tab.click("Add chair")
  press_at(tab, 7.0, 5.5)
  expect tab.is_visible("Chair 3, column 7, row 5, facing south")
  expect figures_and_advice(tab) == before
}

test "all six orders of placing three chairs get the same figures and advice" {
  first = open_plan(three_chairs([7, 11, 15]))
  expect figures(first)[1..] == ["1.8 m", "0.6 m", "31.2 m"]
  expect first.texts(css(".verdict")) == ["Yes. The best is to swap Pack and Sterilize."]
  for index, columns in [[7, 15, 11], [11, 7, 15], [11, 15, 7], [15, 7, 11], [15, 11, 7]] {
    other = open_plan(three_chairs(columns), browser: "other {index}")
    expect figures_and_advice(other) == figures_and_advice(first)
  }
}

test "a file that lists everything backwards opens with the same figures, and other numbers" {
  plan = three_chairs([7, 11, 15])
  tab = open_plan(plan)
  before = figures_and_advice(tab)
  expect tab.is_visible("Chair 1, column 7, row 6, facing south")
  tab.click("Download")

  file = tab.downloads()[0].text()
  (pieces, plumbing) = (json.encode(plan.pieces), json.encode(plan.plumbing.keys()))
  expect file.contains(pieces) and file.contains(plumbing)
  backwards = file
    .replace(pieces, json.encode(plan.pieces.reversed()))
    .replace(plumbing, json.encode(plan.plumbing.keys().reversed()))
  open_file(tab, backwards)
  expect tab.is_visible("Chair 3, column 7, row 6, facing south")
  expect figures_and_advice(tab) == before
}

test "two chairs that are dragged to each other's places keep their numbers, and the figures" {
  tab = open_plan(three_chairs([7, 11, 15]))
  before = figures_and_advice(tab)
  drag(tab, (6.5, 6.5), (3.5, 6.5))
  drag(tab, (14.5, 6.5), (6.5, 6.5))
  drag(tab, (3.5, 6.5), (14.5, 6.5))
  expect tab.is_visible("Chair 1, column 15, row 6, facing south")
  expect tab.is_visible("Chair 3, column 7, row 6, facing south")
  expect figures_and_advice(tab) == before
}

test "a conflict that's as near to two stations has the same name, whichever was placed first" {
  others: List<(Kind, Int, Int)> = [
    (:entrance, 1, 5), (:chair, 11, 6), (:wash, 11, 1), (:store, 17, 1),
  ]
  tied: List<(Kind, Int, Int)> = [(:sterilize, 13, 1), (:pack, 15, 1)]
  for index, pair in [tied, tied.reversed()] {
    tab = open_plan(floor_of(others + pair, [11]), browser: "order {index}")
    expect totals(tab)[..2] == ["1", "1.2 m"]
    expect tab.texts(css(".findings li:first-child strong")) == ["Shared stretch near Sterilize"]
  }
}

test "two dry stations are listed and outlined alike, whichever was placed first" {
  dry: List<(Kind, Int, Int)> = [(:wash, 11, 1), (:sterilize, 12, 1)]
  for index, pair in [dry, dry.reversed()] {
    tab = open_plan(floor_of(pair, []), browser: "order {index}")
    tab.click("Sterilizer needs water")
    expect tab.texts(css(".report .alert"))[2..] == [
      "The washing station needs water, but isn't on plumbing.",
      "The sterilizer needs water, but isn't on plumbing.",
    ]

    // The one that's drawn later covers part of its neighbor's outline.
    expect drawn(tab, ".furniture", "transform") == ["translate(630 30)", "translate(690 30)"]
  }
}

test "chairs are traced from left to right, and then from top to bottom" {
  plan = floor_of([(:chair, 9, 2), (:chair, 5, 6), (:chair, 5, 2), (:entrance, 1, 5)], [])
  expect survey(plan).routes.visits.map(route => plan.chair_number(route.chair)) == [3, 2, 1]
}

test "a mirror image is another floor, and can get other figures" {
  plan = Example.narrow_floor.plan()
  var mirrored = Plan(plan.room)
  for piece in plan.pieces {
    facing = if piece.facing is :east | :west {
      piece.turned().turned().facing
    } else {
      piece.facing
    }

    corner = square(20 - piece.corner.x - piece.columns(), piece.corner.y)
    mirrored.put(Piece { ..piece, corner, facing })
  }

  for line in plan.partitions {
    mirrored.add_partition(
      edge(square(19 - line.first.x, line.first.y), square(19 - line.second.x, line.second.y))
    )
  }

  expect totals(open_plan(mirrored)) == ["5", "6.0 m", "1.2 m"]
}

import test_tabs { css, open_tab, wait }
import ./acting { drag, figures, notices, open_file, open_plan, press_at, start_from, totals }
import ./examples { Example }
import ./grid { edge, square }
import ./piece { Piece }

with test_tabs

test "an office can be laid out from an empty floor, until no routes meet" {
  tab = open_tab("/")
  start_from(tab, "An empty floor")
  expect totals(tab) == ["–", "–", "0.0 m"] and tab.count(css(".alert.success")) == 0

  placements = [
    ("chair", 9.0, 4.5), ("washing station", 7.5, 0.5), ("packing station", 8.5, 0.5),
    ("sterilizer", 9.5, 0.5), ("storage station", 10.5, 0.5), ("entrance", 0.5, 6.5),
  ]
  for (noun, x, y) in placements {
    tab.click("Add {noun}")
    press_at(tab, x, y)
  }

  tab.click("Plumbing")
  press_at(tab, 7.5, 0.5)
  expect tab.texts(css(".report .alert")) == ["No routes meet, and the counter runs one way."]

  // It's 2 steps to Wash, 3 along the counter, and 3 back.
  expect figures(tab) == ["0", "0.0 m", "0.0 m", "4.8 m"]
}

test "starting from an example can be undone" {
  tab = open_tab("/")
  start_from(tab, "Two corridors")
  expect tab.is_checked("Sterilizer needs water")
  tab.click("Undo")
  expect totals(tab) == ["5", "3.6 m", "1.2 m"]
}

test "starting from the plan that's already there gives no notice, and nothing to undo" {
  tab = open_tab("/")
  start_from(tab, "The narrow floor")
  expect notices(tab).is_empty() and tab.is_disabled("Undo")
}

test "the floor grows, but doesn't shrink past a piece" {
  tab = open_tab("/")
  tab.click("Floor size")
  tab.click("More length")
  tab.click("Less width")
  expect tab.is_visible("The bench is in the way.")
  expect tab.texts(css(".measure")) == ["12.6 m", "4.8 m"]
}

test "a smaller floor says what it has removed, and one Undo brings it all back" {
  tab = open_plan(Example.empty_floor.plan())
  tab.click("Plumbing")
  press_at(tab, 19.5, 0.5)
  tab.click("Partition")
  drag(tab, (17.0, 3.0), (19.9, 3.0))
  tab.click("Floor size")
  tab.click("Less length")
  expect tab.texts(css(".measure")) == ["11.4 m", "4.8 m"]
  expect tab.is_visible("Partitions and plumbing were removed. Undo brings them back.")

  tab.click("Undo")
  expect tab.texts(css(".measure")) == ["12.0 m", "4.8 m"]
  expect tab.count(css(".board .plumbing")) == 1 and tab.count(css(".board .partition")) == 3
  wait(10s)
  tab.click("Floor size")
  tab.click("Less width")
  expect tab.texts(css(".measure")) == ["12.0 m", "4.2 m"] and tab.count(css(".toast")) == 0
}

test "any change of size tells of just the kinds of thing that have left the plan" {
  set_time_limit(120s)
  var plan = Plan(Room { columns: 8, rows: 5 })

  // One of each is safe. The other partition is along the last column, or across the last row.
  plan.add_plumbing(square(0, 0))
  plan.add_partition(edge(square(0, 0), square(1, 0)))
  plan.add_plumbing(each(square(7, 1), square(1, 4)))
  plan.add_partition(each(edge(square(6, 2), square(7, 2)), edge(square(2, 4), square(3, 4))))
  if each(false, true) { plan.put(Piece { kind: :worktop, corner: square(7, 4) }) }

  tab = open_plan(plan)
  tab.click("Floor size")
  tab.click(each("Less length", "Less width", "More length", "More width"))
  said = notices(tab).join(" ").lower_ascii()
  lost_partitions = tab.count(css(".board .partition")) < 2
  lost_plumbing = tab.count(css(".board .plumbing")) < 2
  expect said.contains("partitions") == lost_partitions
    and said.contains("plumbing") == lost_plumbing
  expect said.contains("undo brings") == (lost_partitions or lost_plumbing)
}

test "a downloaded plan opens in another browser, and a file that isn't one changes nothing" {
  tab = open_tab("/")
  tab.click("Swap Pack and Sterilize")
  tab.click("Download")

  other = open_tab("/", browser: "laptop")
  open_file(other, `{"room":{"columns":9000,"rows":8}}`)
  expect other.is_visible("That file isn't a floor plan from this page, so nothing has changed.")
  expect other.is_disabled("Undo")

  open_file(other, tab.downloads()[0].text())
  expect totals(other) == ["4", "2.4 m", "0.0 m"]
}

import test_tabs { css, open_tab, wait }
import ./acting { figures, find_best_counter, notices, open_plan, show_as_printed, totals }
import ./sketch { counter_at }

with test_tabs

test "the first screen draws three chairs, four stations and their routes" {
  tab = open_tab("/")
  expect tab.texts(css(".board .chair-number")) == ["1", "2", "3"]
  expect tab.count(css(".board .furniture:not(.worktop) .front")) == 4
  expect tab.count(css(".board .lane.used")) == 9 and tab.count(css(".board .lane.clean")) == 6
  expect tab.count(css(".board .lane.visitors")) == 6
}

// test/print_sheets.mjs has its last step.
test "README.md's example runs as shown" {
  set_time_limit(120s)
  tab = open_tab("/")
  expect totals(tab) == ["5", "3.6 m", "1.2 m"] and figures(tab)[3] == "43.2 m"
  expect tab.texts(css(".findings li:first-child :is(.letter, strong, .length)"))
    == ["A", "Shared stretch near Chair 1", "1.8 m"]
  expect tab.texts(css(".layout:first-child .counter li")) == ["Store", "Pack", "Sterilize", "Wash"]
  expect tab.is_visible("Yes. The best is to swap Pack and Sterilize.")
  expect figures(tab, ".layout:nth-child(2)") == ["4", "2.4 m", "0.0 m", "36.0 m"]
  expect figures(tab, ".layout:nth-child(3)") == ["3", "7.2 m", "1.2 m", "46.8 m"]

  tab.click(css(".layout:nth-child(2) button", text: "Use this"))
  expect notices(tab) == ["Swapped Pack and Sterilize."] and totals(tab) == ["4", "2.4 m", "0.0 m"]
  expect tab.is_visible("No single swap improves on this layout.")
  find_best_counter(tab)
  expect tab.is_visible("630 arrangements were allowed. No arrangement is better than yours.")
}

test "every drawing shows a worktop's front, which turns with it" {
  tab = open_tab("/")
  expect tab.count(css(".board .worktop .front")) == 4
  expect tab.count(css(".layout .worktop .front")) == 3 * 4
  tab.press_in("Worktop, column 19, row 1, facing south", "r")
  expect tab.count(css(".board .worktop [transform='rotate(90)'] .front")) == 1
}

test "the example's conflicts are listed with their lengths, and add up to the totals" {
  tab = open_tab("/")
  expect totals(tab) == ["5", "3.6 m", "1.2 m"]
  expect tab.texts(css(".findings strong")) == [
    "Shared stretch near Chair 1",
    "Shared stretch near Pack",
    "Shared stretch near Chair 2",
    "Crossing near Chair 3",
    "Crossing near Chair 3",
    "Doubles back at Pack",
    "Doubles back at Sterilize",
  ]
  expect tab.texts(css(".findings .length")) == ["1.8 m", "1.2 m", "0.6 m", "1.2 m", "1.2 m"]
  expect tab.texts(css(".findings li:first-child small")) == [
    "Used trays and clean trays share 1.8 m",
    "Used trays and visitors share 1.8 m",
    "Clean trays and visitors share 1.8 m",
  ]

  // The clean tray for chair 3 turns on the square where its visitor does, in column 15 and row 4.
  expect tab.texts(css(".findings li:nth-child(n + 4) small")) == [
    "Clean trays and visitors cross",
    "Used trays and clean trays cross",
    "Pack isn't on the way from Wash to Sterilize",
    "Sterilize isn't on the way from Pack to Store",
    "1.2 m is also counted at Pack",
  ]
}

test "pointing at a finding lights its stretch of floor" {
  tab = open_tab("/")
  expect tab.count(css(".board .band.lit")) == 0
  tab.hover(css(".findings li", showing: "near Pack"))

  // From in front of Pack, in column 13, to in front of Sterilize, in column 15.
  expect tab.attribute(css(".board .band.lit .stretch"), "d") == "M870 90L930 90M810 90L870 90"
}

test "the legend picks out one kind of route, and lets go of it again" {
  tab = open_tab("/")
  tab.click("Clean trays")
  tab.hover(css(".findings li", showing: "near Pack"))
  expect tab.count(css(".board .lane.faded")) == 15
    and tab.count(css(".board .lane.clean.faded")) == 0
  tab.click("Clean trays")
  expect tab.count(css(".board .lane.faded")) == 0
}

test "each tray's stops are listed in order, with the distances between them" {
  tab = open_tab("/")
  expect tab.texts(css(".itineraries ol")) == [
    "Chair 1 7.2 m Wash 2.4 m Pack 1.2 m Sterilize 2.4 m Store 3.6 m Chair 1",
    "Chair 2 5.4 m Wash 2.4 m Pack 1.2 m Sterilize 2.4 m Store 1.8 m Chair 2",
    "Chair 3 2.4 m Wash 2.4 m Pack 1.2 m Sterilize 2.4 m Store 4.8 m Chair 3",
  ]
}

test "the routes play once, and can be stopped" {
  tab = open_tab("/")
  tab.set_frame_rate(10)
  tab.click("Walk the routes")
  wait(1s)
  expect tab.count(css(".traveler.used")) == 3 and tab.count(css(".traveler.visitors")) == 3
  wait(6s)
  expect tab.count(css(".traveler.clean")) == 3
  wait(4s)
  expect tab.count(css(".traveler")) == 0

  tab.focus("Chair 2, column 12, row 6, facing south")
  tab.click("Walk the routes")
  expect tab.count(css(".traveler")) == 2
  tab.click("Stop")
  expect tab.count(css(".traveler")) == 0
}

test "a printout has the layouts side by side, and no controls" {
  tab = open_tab("/")
  expect tab.is_visible("Print") and tab.is_visible("Swap Pack and Store")
  show_as_printed(tab)
  expect not tab.is_visible("Print") and not tab.is_visible("Swap Pack and Store")
  (first, last) =
    (tab.bounding_box(css(".layout:first-child")), tab.bounding_box(css(".layout:last-child")))
  expect first.y == last.y and first.x + first.width < last.x
}

test "in print, the notes stand clear of the table" {
  tab = open_tab("/")
  show_as_printed(tab)
  (swaps, notes) = (tab.bounding_box(css("table")), tab.bounding_box(css(".notes h2")))
  expect notes.y - (swaps.y + swaps.height) > 15.0
}

test "in print, the table's headings end where their figures do, sorted or not" {
  tab = open_tab("/")
  if each(false, true) { tab.click("Shared floor") }
  show_as_printed(tab)

  // A figure ends at its cell's padding.
  padding = 4.5
  headings = tab.bounding_boxes(css("th.numeric span"))
  cells = tab.bounding_boxes(css("tr:first-child td.numeric"))
  expect headings.size == 4 and cells.size == 4
  for at, heading in headings {
    expect (heading.x + heading.width - (cells[at].x + cells[at].width - padding)).abs() < 0.5
  }
}

test "the notes explain the best counter and pins" {
  expect open_tab("/").texts(css(".notes dt"))[4..]
    == ["The counter", "Which way a station faces", "The best counter", "Pins and water"]
}

test "the notes say what the length of doubling back is, on screen and in print" {
  // The tray goes 5.4 m back to Store. From Pack that's 6.0 m by way of Sterilize, for 4.8 m.
  tab = open_plan(counter_at(5, 14, 15, 6))
  tab.set_printing(each(false, true))
  expect figures(tab) == ["2", "5.4 m", "0.6 m", "21.6 m"]
  expect tab.has_text(
    css(".notes"),
    "The length is half of the extra walk, compared with going straight from the station before to the station after.",
  )
  expect not tab.has_text(css(".notes"), "carried back")
}

test "the notes explain the move to water" {
  expect open_tab("/")
    .has_text(css(".notes"), "The water warning suggests the nearest place on foot")
}

test "on a phone the whole floor shows, and can be enlarged to edit" {
  tab = open_tab("/")
  tab.resize(360, 740)
  expect tab.bounding_box(css("#surface")).width < 360.0
  expect not tab.overflows_horizontally(css("html"))
  tab.click("Enlarge the floor")
  expect tab.bounding_box(css("#surface")).width >= 20.0 * 40.0
  expect not tab.overflows_horizontally(css("html"))
}

test "random use never breaks the page" {
  set_time_limit(120s)
  open_tab("/").run_random_steps(80)
}

test "routes and marks are drawn on the squares that they're about" {
  tab = open_tab("/")
  tab.focus("Chair 3, column 17, row 6, facing south")
  tab.click("Clean trays")

  // Chair 3's clean legs are left. The last goes from Store, round the partition, to its headrest.
  legs = ".board .lane:not(.faded)"
  expect tab.attribute(css("{legs}:has(+ .lane.clean) .line"), "d") == "M930 90L690 90"
  expect tab.attribute(css("{legs} + .lane.clean .line"), "d")
    == "M690 90L690 136Q690 150 704 150L916 150Q930 150 930 164L930 256Q930 270 944 270L990 270"

  tab.hover(css(".findings li:nth-child(5)"))
  crossing = css(".board .lit .crossing")
  expect tab.attribute(crossing, "cx") == "930" and tab.attribute(crossing, "cy") == "210"
  tab.hover(css(".findings li", showing: "Doubles back at Pack"))
  expect tab.attribute(css(".board .lit .turn"), "cx") == "810"
}

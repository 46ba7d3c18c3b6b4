import test_tabs { css, open_tab, wait }
import ./acting {
  drag, figures, find_best_counter, notices, open_plan, press_at, sheet_height, show_as_printed,
  totals,
}
import ./examples { Example }
import ./grid { square }
import ./piece { Piece, stations }
import ./plan { Plan, Room }

with test_tabs

test "the best layouts stand beside the plan, each with its own figures and drawing" {
  tab = open_tab("/")
  expect tab.texts(css(".verdict")) == ["Yes. The best is to swap Pack and Sterilize."]
  expect tab.texts(css(".layout h3"))
    == ["As drawn", "Swap Pack and Sterilize", "Swap Sterilize and Store"]
  expect tab.texts(css(".layout .badge")) == ["Your plan", "Better", "Worse"]

  // Each tray saves 4 steps along the counter, and B, which was 2 steps long, is gone.
  expect figures(tab) == ["5", "3.6 m", "1.2 m", "43.2 m"]
  expect figures(tab, ".layout:nth-child(2)") == ["4", "2.4 m", "0.0 m", "36.0 m"]
  expect tab.texts(css(".layout:nth-child(2) .change")) == ["−1", "−1.2 m", "−1.2 m", "−7.2 m"]
  expect tab.texts(css(".layout:nth-child(2) .counter li"))
    == ["Store", "Sterilize", "Pack", "Wash"]
  expect tab.attribute(css(".layout:nth-child(2) .furniture.pack"), "transform")
    == "translate(930 30)"
  expect tab.count(css(".layout:nth-child(2) .band")) == 4
}

test "the table has all six swaps, and those that lose the water can't be made" {
  tab = open_tab("/")
  rows = tab.texts(css("tbody tr"))
  expect rows.size == 6 and rows[0] == "Pack and Sterilize Better 4 2.4 m 0.0 m 36.0 m Swap"
  expect rows[4..] == [
    "Wash and Pack Ruled out: Wash would have no water",
    "Wash and Store Ruled out: Wash would have no water",
  ]
  expect tab.is_visible("Swap Wash and Sterilize") and not tab.is_visible("Swap Wash and Pack")
}

test "using a layout changes the plan once, even on a double click, and can be undone" {
  tab = open_tab("/")
  tab.double_click("Use the layout with Pack and Sterilize swapped")
  expect totals(tab) == ["4", "2.4 m", "0.0 m"]
  expect tab.texts(css(".verdict")) == ["No single swap improves on this layout."]
  tab.click("Undo")
  expect totals(tab) == ["5", "3.6 m", "1.2 m"] and tab.is_disabled("Undo")
}

test "a swap from the table is the one that its row names" {
  tab = open_tab("/")
  tab.click("Swap Wash and Sterilize")
  expect tab.is_visible("Wash, column 16, row 1, facing south")
  expect tab.is_visible("Sterilize, column 18, row 1, facing south")
}

test "a double click in a sorted table makes its row's swap once, and each advice has a notice" {
  set_time_limit(120s)
  tab = open_tab("/")
  tab.click("Conflicts")
  expect tab.texts(css("tbody tr"))[0].starts_with("Wash and Sterilize")
  tab.double_click("Swap Sterilize and Store")
  expect tab.is_visible("Sterilize, column 12, row 1, facing south")
  expect tab.is_visible("Store, column 16, row 1, facing south")
  expect figures(tab) == ["3", "7.2 m", "1.2 m", "46.8 m"]
  expect notices(tab) == ["Swapped Sterilize and Store."]

  tab.click("Undo")
  expect figures(tab) == ["5", "3.6 m", "1.2 m", "43.2 m"] and tab.is_disabled("Undo")
  wait(10s)
  find_best_counter(tab)
  tab.click("Use the best counter")
  expect notices(tab) == ["Moved Sterilize."]
}

test "there's nothing to compare while a station is missing" {
  tab = open_tab("/")
  tab.focus("Store, column 12, row 1, facing south")
  tab.click("Remove")
  expect tab.count(css(".layout")) == 0 and tab.count(css("table")) == 0
  expect tab.is_visible("Swaps are tested once a tray can get from a chair to all four stations.")
}

test "a sterilizer that needs water rules out the swaps that would take it away" {
  tab = open_tab("/")
  tab.click("Sterilizer needs water")
  expect tab.texts(css(".layout h3"))
    == ["As drawn", "Swap Wash and Sterilize", "Swap Pack and Store"]
  expect tab.texts(css("tbody tr"))
    .has("Pack and Sterilize Ruled out: Sterilize would have no water")
  tab.click("Undo")
  expect not tab.is_checked("Sterilizer needs water") and tab.is_visible("Swap Pack and Sterilize")
}

test "a swap that brings the washing station to water shows one dry station fewer" {
  var plan = Example.narrow_floor.plan()
  plan.remove_plumbing(square(17, 0))
  tab = open_plan(plan)
  expect tab.texts(css(".verdict")) == ["Yes. The best is to swap Wash and Sterilize."]
  expect tab.texts(css(".layout dl > :nth-child(5) dt")) == List.filled(3, "Stations without water")
  expect tab.texts(css(".layout dl > :nth-child(5) .value")) == ["1", "0", "1"]
  expect tab.texts(css(".layout:nth-child(2) dl > :nth-child(5) .change")) == ["−1"]
}

const caution = "Some routes can't be walked, so these figures may look better than the floor is."

test "a chair that's walled in is named above the layouts, on screen and in print" {
  tab = open_tab("/")
  warning = css("#swaps .alert")
  expect tab.count(warning) == 0
  tab.click("Partition")
  drag(tab, (15.0, 5.0), (19.9, 5.0))
  expect tab.texts(css(".verdict")) == ["Yes. The best is to swap Pack and Sterilize."]
  expect figures(tab) == ["3", "3.6 m", "1.2 m", "30.0 m"]
  for is_printing in [true, false] {
    tab.set_printing(is_printing)
    expect tab.texts(warning) == ["{caution} Chair 3's tray and visitor are left out."]
    expect tab.bounding_box(warning).y < tab.bounding_box(css(".layouts")).y
  }

  tab.click("Undo")
  expect tab.count(warning) == 0
  tab.click("Move")
  press_at(tab, 0.5, 4.5)
  tab.click("Remove")
  expect tab.texts(warning) == ["{caution} The visitors of Chairs 1, 2 and 3 are left out."]
}

test "the warning and all the swaps' figures fit on one sheet, whatever the floor's shape" {
  set_time_limit(120s)
  (columns, rows) = each((6, 14), (12, 10), (30, 14))
  var plan = Plan(Room { columns, rows })
  for x, kind in stations { plan.put(Piece { kind, corner: square(x, 0) }) }
  for y in 2..rows - 2 by 3 {
    for x in 0..columns - 1 by 2 { plan.put(Piece { kind: :chair, corner: square(x, y) }) }
  }

  // Wash is dry, so a worktop on plumbing gives a better counter.
  is_searched = each(false, true)
  if is_searched {
    plan.put(Piece { kind: :worktop, corner: square(4, 0) })
    plan.add_plumbing(square(4, 0))
  }

  tab = open_plan(plan)
  if is_searched {
    find_best_counter(tab)
    expect tab.is_visible("Best counter")
  }

  show_as_printed(tab)
  expect tab.is_visible(css("#swaps .alert"))
    and tab.bounding_box(css("#swaps")).height < F64(sheet_height)
}

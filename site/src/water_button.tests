// The water warning's button, on the page.
import test_tabs { BrowserTab, css, open_tab }
import ./acting {
  drag, figures, miss_a_save, notices, open_plan, press_at, saved_text, start_drag, totals,
  warnings,
}
import ./examples { Example }
import ./grid { square }
import ./sketch { bottom_counter, small_floor, usual_counter }

with test_tabs

const dry_wash = "The washing station needs water, but isn't on plumbing."

fn offers(tab: BrowserTab) -> List<Text> { tab.texts(css(".report button")) }

test "the warning moves Wash to the nearest plumbing, as one step to undo, and isn't printed" {
  tab = open_tab("/")
  tab.click("Plumbing")
  press_at(tab, 17.5, 0.5)
  (before, offer) = (saved_text(tab), "Move Wash to column 17, row 1")
  expect warnings(tab) == ["{dry_wash} {offer}"]
  tab.set_printing(true)
  expect warnings(tab) == [dry_wash]
  tab.set_printing(false)

  tab.click(offer)
  expect notices(tab) == ["Moved Wash."] and warnings(tab).is_empty()
  expect tab.is_visible("Wash, column 17, row 1, facing south")
  expect tab.is_visible("Worktop, column 18, row 1, facing south")
  expect figures(tab) == ["2", "6.0 m", "1.2 m", "40.8 m"]

  tab.click("Undo")
  expect warnings(tab) == ["{dry_wash} {offer}"] and saved_text(tab) == before
  expect figures(tab) == ["5", "3.6 m", "1.2 m", "43.2 m", "1"]
}

test "a station that's in the way takes the square that Wash left" {
  tab = open_plan(usual_counter([11, 14]))
  tab.click("Move Wash to column 11, row 1")
  expect tab.is_visible("Pack, column 10, row 1, facing south")
  expect notices(tab) == ["Moved Wash and Pack."]
    and figures(tab) == ["0", "0.0 m", "0.6 m", "7.2 m"]
}

test "a tie goes to the left" {
  tab = open_plan(usual_counter([9, 11]))
  tab.click("Move Wash to column 9, row 1")
  expect figures(tab) == ["0", "0.0 m", "0.0 m", "8.4 m"]
}

test "a partition that makes the walk longer changes the button" {
  tab = open_plan(usual_counter([9, 13]))
  expect offers(tab) == ["Move Wash to column 9, row 1"]
  tab.click("Partition")
  drag(tab, (9.0, 1.1), (9.0, 2.9))
  tab.click("Move Wash to column 13, row 1")
  expect tab.is_visible("Store, column 10, row 1, facing south")
  expect figures(tab) == ["2", "0.6 m", "0.6 m", "8.4 m"]
}

fn open_with_both_dry() -> BrowserTab {
  tab = open_plan(usual_counter([9, 14]))
  tab.click("Sterilizer needs water")
  expect offers(tab) == ["Move Wash to column 9, row 1", "Move Sterilize to column 14, row 1"]
  tab
}

test "a double click or Enter moves one station, and Tab goes on to the other's button" {
  tab = open_with_both_dry()
  if each(true, false) {
    tab.double_click("Move Wash to column 9, row 1")
  } else {
    tab.press_in("Move Wash to column 9, row 1", "enter")
    tab.press("enter")
  }

  expect notices(tab) == ["Moved Wash."] and offers(tab) == ["Move Sterilize to column 14, row 1"]
  tab.press("tab")
  expect tab.is_focused("Move Sterilize to column 14, row 1")
  tab.press("enter")
  expect warnings(tab).is_empty() and figures(tab) == ["1", "0.6 m", "0.6 m", "9.6 m"]
  tab.press("ctrl+z")
  expect offers(tab) == ["Move Sterilize to column 14, row 1"]
}

test "on a phone, a double click's second half lands on the other button, and does nothing" {
  tab = open_with_both_dry()
  tab.resize(340, 1600)
  tab.double_click("Move Wash to column 9, row 1")
  expect tab.is_focused("Move Sterilize to column 14, row 1") and notices(tab) == ["Moved Wash."]
  expect not tab.overflows_horizontally(css("html"))
}

test "Wash turns away from the wall, and the worktop faces as Wash did" {
  tab = open_plan(bottom_counter(9, "#wpzs", wet: [9]))
  tab.click("Move Wash to column 9, row 8")
  expect tab.is_visible("Wash, column 9, row 8, facing north")
  expect tab.is_visible("Worktop, column 10, row 8, facing north")
  expect figures(tab) == ["1", "0.0 m", "0.0 m", "8.4 m"]
}

test "plumbing that's off the counter gets no button, and nor does a floor with no swaps" {
  var plan = small_floor(7, "#.#WPZS#", wet: [7])
  plan.add_plumbing(square(9, 2))
  tab = open_plan(plan)
  expect warnings(tab) == [dry_wash]
  tab.click("Add worktop")
  press_at(tab, 7.5, 0.5)
  tab.click("Move Wash to column 7, row 1")
  expect figures(tab) == ["0", "0.0 m", "0.0 m", "10.8 m"]

  tab.click("Undo")
  tab.press_in("Chair 1, column 11, row 6, facing south", "delete")
  expect warnings(tab) == ["Place a chair. Every route serves one.", dry_wash]
  expect tab.count(css(".layout")) == 0 and totals(tab) == ["–", "–", "0.0 m"]
}

test "a counter that's too long to search still gets the button" {
  tab = open_plan(small_floor(5, "W##P##Z##S###", wet: [17]))
  tab.click("Find the best counter")
  expect tab.has_text(css("#search-status"), "too long to search")
  tab.click("Move Wash to column 17, row 1")
  expect figures(tab) == ["1", "1.8 m", "1.8 m", "18.0 m"]
}

test "the button follows the pins" {
  tab = open_plan(usual_counter([11, 14]))
  tab.press_in("Pack, column 11, row 1, facing south", "f")
  expect offers(tab) == ["Move Wash to column 14, row 1"]
  tab.press_in("Wash, column 10, row 1, facing south", "f")
  expect warnings(tab) == [dry_wash]
}

test "a drag that hasn't ended gets no button" {
  tab = open_plan(usual_counter([9, 13]))
  start_drag(tab, (9.5, 0.5), (13.5, 0.5))
  expect warnings(tab) == [dry_wash]
  tab.pointer_up()
  expect offers(tab) == ["Move Wash to column 13, row 1"]
}

test "the move isn't made over a save that this tab hasn't heard of" {
  tab = open_plan(usual_counter([9]))
  newer = miss_a_save(tab, Example.two_corridors.plan())
  tab.click("Move Wash to column 9, row 1")
  expect saved_text(tab) == newer
  expect notices(tab) == ["The plan was changed in another tab. This is the latest, so try again."]
}

import test_tabs { BrowserTab, becomes_true, css, open_tab }
import ./acting { figures, open_plan, totals, warnings }
import ./sketch { counter_at, small_floor }

with test_tabs

fn turns(tab: BrowserTab) -> List<Text> {
  tab.texts(css(".findings li:has(.turning) :is(.letter, small, .length)"))
}

test "the narrow floor's one step back is listed at both turns, and counted once" {
  tab = open_tab("/")
  expect totals(tab) == ["5", "3.6 m", "1.2 m"]
  expect turns(tab) == [
    "F",
    "Pack isn't on the way from Wash to Sterilize",
    "1.2 m",
    "G",
    "Sterilize isn't on the way from Pack to Store",
    "1.2 m is also counted at Pack",
    "1.2 m",
  ]
  expect tab.texts(css("tbody tr"))[..4] == [
    "Pack and Sterilize Better 4 2.4 m 0.0 m 36.0 m Swap",
    "Sterilize and Store Worse 3 7.2 m 1.2 m 46.8 m Swap",
    "Wash and Sterilize Worse 2 7.2 m 2.4 m 45.6 m Swap",
    "Pack and Store Worse 3 7.2 m 2.4 m 49.2 m Swap",
  ]
}

test "a turn that lies within the other adds nothing, and the advice goes by that" {
  tab = open_plan(counter_at(11, 17, 12, 14))
  expect totals(tab)[2] == "3.0 m"
  expect tab.texts(css(".findings li:has(.turning) .length")) == ["3.0 m", "1.2 m"]
  expect turns(tab).has("1.2 m is also counted at Pack")
  expect tab.texts(css(".verdict")) == ["Yes. The best is to swap Pack and Store."]
  expect figures(tab, ".layout:nth-child(2)")[1..3] == ["1.2 m", "1.2 m"]
}

test "two separate steps back are added together" {
  tab = open_plan(counter_at(12, 11, 17, 14))
  expect totals(tab)[2] == "2.4 m"
  expect tab.texts(css(".findings li:has(.turning) .length")) == ["0.6 m", "1.8 m"]
  expect not tab.has_text(css(".findings"), "counted")
}

test "where two turns only partly overlap, Sterilize's entry gives the part that they share" {
  // Of the 6 steps from Pack to Sterilize, the first 5 and the last 4 go back.
  tab = open_plan(counter_at(12, 17, 11, 15))
  expect totals(tab)[2] == "3.6 m"
  expect tab.texts(css(".findings li:has(.turning) .length")) == ["3.0 m", "2.4 m"]
  expect turns(tab).has("1.8 m is also counted at Pack")
}

test "conflicts and shared floor are dashes just when there's no route of either kind" {
  tab = open_plan(small_floor(9, "PWZS", wet: [10]))
  tab.press_in("Entrance, column 1, row 5, facing south", "delete")

  // The used tray passes the front of Sterilize on its way to Wash.
  expect totals(tab) == ["1", "0.0 m", "0.6 m"]
  tab.press_in("Store, column 12, row 1, facing south", "delete")
  expect totals(tab) == ["–", "–", "0.6 m"]
  expect totals(open_plan(small_floor(9, "PWZ", wet: [10]), browser: "visitors only"))
    == ["0", "0.0 m", "0.6 m"]
}

fn turn_twice(tab: BrowserTab, piece: Str) {
  tab.focus(piece)
  for key in ["r", "r"] { tab.press(key) }
}

test "of two stations that are blocked, only the first in the sequence is named" {
  tab = open_tab("/")
  remedy = "Clear the square in front of it, or turn it."
  turn_twice(tab, "Store, column 12, row 1, facing south")
  expect warnings(tab) == ["Trays can't reach the storage station. {remedy}"]
  turn_twice(tab, "Pack, column 14, row 1, facing south")
  expect warnings(tab) == ["Trays can't reach the packing station. {remedy}"]
  turn_twice(tab, "Pack, column 14, row 1, facing north")
  expect warnings(tab) == ["Trays can't reach the storage station. {remedy}"]
}

test "a desk that faces a cabinet has one warning, and leaves every visitor out of the layouts" {
  tab = open_tab("/")
  tab.press_in("Reception, column 2, row 3, facing south", "up")
  for key in ["r", "r"] { tab.press(key) }
  expect tab.is_visible("Reception, column 2, row 2, facing north")
  expect warnings(tab) == ["Visitors have nowhere to stand at the reception desk."]
  expect tab.texts(css("#swaps .alert"))[0]
    .ends_with("The visitors of Chairs 1, 2 and 3 are left out.")
}

test "a list of findings that's cut off says that it scrolls, until its end shows" {
  tab = open_tab("/")
  tab.resize(1280, 800)
  expect tab.bounding_box(css(".findings")).height <= tab.bounding_box(css(".scroller")).height
  expect not tab.is_visible("Scroll for more")

  // This adds a warning above the findings.
  tab.press_in("Wash, column 18, row 1, facing south", "right")
  expect becomes_true(1s, () => tab.is_visible("Scroll for more"))
  tab.scroll_by(css(".scroller"), 0.0, 5000.0)
  expect becomes_true(1s, () => not tab.is_visible("Scroll for more"))
}

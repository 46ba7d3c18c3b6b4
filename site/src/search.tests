// Finding the best counter on the page.
import test_tabs { BrowserTab, css, open_tab, wait }
import ./acting {
  drag, figures, find_best_counter, miss_a_save, notices, open_plan, plan_key, saved_text,
  sheet_height, show_as_printed, start_from, totals,
}
import ./examples { Example }
import ./plan { Plan }
import ./sketch { small_floor, usual_counter, with_pins }

with test_tabs

const find = "Find the best counter"
const use_it = "Use the best counter"
const card = ".layout:last-child"

fn status(tab: BrowserTab) -> Text { tab.texts(css("#search-status")).join("") }

fn titles(tab: BrowserTab) -> List<Text> { tab.texts(css(".layout h3")) }

fn has_no_result(tab: BrowserTab) -> Bool {
  not status(tab).contains("allowed")
    and not titles(tab).has("Best counter")
    and tab.is_visible(find)
}

test "the best counter takes the second swap's place, and using it is one step to undo" {
  set_time_limit(120s)
  tab = open_tab("/")
  tab.double_click(find)
  expect tab.texts(css(".progress")) == ["0 of 630"] and tab.is_focused("Stop the search")
  wait(15ms)
  expect tab.texts(css(".progress")) == ["240 of 630"] and not tab.is_visible(use_it)
  wait(1s)
  expect status(tab) == "630 arrangements were allowed. The best is better than yours."
  expect titles(tab) == ["As drawn", "Swap Pack and Sterilize", "Best counter"]
  expect figures(tab, card) == ["4", "2.4 m", "0.0 m", "36.0 m"]
  expect tab.texts(css("{card} .change")) == ["−1", "−1.2 m", "−1.2 m", "−7.2 m"]
  expect tab.texts(css("{card} :is(.moved, .moves)")) == ["Sterilize", "Moves Sterilize."]
  expect tab.attribute(css("{card} .furniture.sterilize"), "transform") == "translate(750 30)"
  expect tab.count(css("{card} .band")) == 4

  tab.double_click(use_it)
  expect tab.is_visible("Sterilize, column 13, row 1, facing south")
  expect tab.is_visible("Worktop, column 16, row 1, facing south") and has_no_result(tab)
  cards = tab.texts(css(".layout"))
  find_best_counter(tab)
  expect status(tab) == "630 arrangements were allowed. No arrangement is better than yours."
  expect tab.texts(css(".layout")) == cards and cards.size == 3

  tab.click("Undo")
  expect figures(tab) == ["5", "3.6 m", "1.2 m", "43.2 m"]
  expect tab.is_disabled("Undo") and has_no_result(tab)
}

test "the counter can be improved where no single swap helps" {
  set_time_limit(120s)
  tab = open_tab("/")
  tab.click("Sterilizer needs water")
  find_best_counter(tab)
  expect tab.texts(css(".verdict")) == ["No single swap improves on this layout."]
  expect status(tab).starts_with("180 arrangements")
  expect tab.texts(css(".moves")) == ["Moves Pack."]

  start_from(tab, "Two corridors")
  find_best_counter(tab)
  expect status(tab) == "336 arrangements were allowed. No arrangement is better than yours."
}

test "a counter that doubles back is straightened by way of its worktops" {
  tab = open_plan(small_floor(9, "##PWZS", wet: [9, 12]))
  find_best_counter(tab)
  expect tab.texts(css(".verdict")) == ["No single swap improves on this layout."]
  expect figures(tab) == ["0", "0.0 m", "0.6 m", "8.4 m"]
  expect figures(tab, card) == ["0", "0.0 m", "0.0 m", "8.4 m"]
  expect tab.texts(css("{card} .counter li")) == ["Wash", "Pack", "Sterilize", "Store"]
}

test "with every swap ruled out, the best counter stands beside my plan, and keeps its pins" {
  tab = open_plan(with_pins(Example.narrow_floor.plan(), [:wash, :pack, :sterilize]))
  find_best_counter(tab)
  expect status(tab).starts_with("5 arrangements") and titles(tab) == ["As drawn", "Best counter"]
  expect figures(tab, card) == ["4", "3.6 m", "1.2 m", "48.0 m"]
  expect tab.count(css("{card} .pin")) == 3

  tab.click(use_it)
  tab.press_in("Store, column 19, row 1, facing south", "f")
  find_best_counter(tab)
  expect status(tab) == "1 arrangement was allowed. No arrangement is better than yours."
}

test "the card shows that the best counter brings Wash to water" {
  tab = open_plan(usual_counter([14]))
  find_best_counter(tab)
  expect figures(tab, card) == ["1", "0.0 m", "0.0 m", "9.6 m", "0"]
  expect tab.texts(css("{card} dt"))[4] == "Stations without water"
  expect tab.texts(css(".moves")) == ["Moves Wash, Sterilize and Store."]
}

fn long_counter(counter: Str) -> Plan {
  small_floor(5, counter, wet: List.filled_by(12, i => 5 + i))
}

test "a search that's stopped, or whose chair moves, never gives a result" {
  tab = open_plan(long_counter("W##P##Z##S##"))
  tab.click(find)
  wait(15ms)
  expect tab.texts(css(".progress")) == ["240 of 11,880"]
  if each(true, false) {
    tab.click("Stop the search")
    expect status(tab) == "The search was stopped."
  } else {
    tab.press_in("Chair 1, column 11, row 6, facing south", "left")
    tab.click("Undo")
  }

  wait(10m)
  expect has_no_result(tab) and tab.count(css("progress")) == 0
}

test "13 places are too long to search, but the swaps are still shown" {
  tab = open_plan(long_counter("W##P##Z##S###"))
  find_best_counter(tab)
  expect status(tab) == "The counter is too long to search. It has more than 12 places."
  expect titles(tab).size == 3 and tab.count(css("tbody tr")) == 6
  tab.press_in("Worktop, column 17, row 1, facing south", "delete")
  expect status(tab) == ""
}

test "there's no search while there are no swaps" {
  expect not open_plan(small_floor(9, "WPZ#", wet: [9])).is_visible(find)
}

type Change = move | pin | switch | undo | redo | example | other_tab

test "any change ends the search and removes its result, and changing back doesn't restore it" {
  set_time_limit(120s)
  tab = open_plan(small_floor(9, "##PWZS", wet: [9, 12]))
  entrance = css(".handle[aria-label^=Entrance]")
  for key in ["down", "down", "ctrl+z"] { tab.press_in(entrance, key) }
  saved = saved_text(tab)
  tab.click(find)
  if each(true, false) {
    wait(1s)
    tab.focus(entrance)
    expect tab.is_visible(use_it)
  }

  change = each(Change.all)
  match change {
    :move => tab.press_in(entrance, "up")
    :pin => tab.press_in("Pack, column 11, row 1, facing south", "f")
    :switch => tab.click("Sterilizer needs water")
    :undo => tab.click("Undo")
    :redo => tab.click("Redo")
    :example => start_from(tab, "Two corridors")
    :other_tab => open_tab("/").press_in(entrance, "up")
  }

  expect has_no_result(tab)
  match change {
    :undo => tab.click("Redo")
    :other_tab => tab.store(:local, plan_key, saved)
    else => tab.click("Undo")
  }

  wait(1m)
  expect saved_text(tab) == saved and has_no_result(tab)
}

test "a best counter isn't used over a save that this tab hasn't heard of" {
  tab = open_plan(small_floor(9, "##PWZS", wet: [9, 12]))
  find_best_counter(tab)
  newer = miss_a_save(tab, Example.two_corridors.plan())
  tab.click(use_it)
  expect saved_text(tab) == newer and has_no_result(tab)
  expect notices(tab).all(toast => toast.contains("changed in another tab"))
}

test "the best counter is printed under the warning of missing routes, and Undo removes both" {
  set_time_limit(120s)
  tab = open_tab("/")
  tab.click("Partition")
  drag(tab, (15.0, 5.0), (19.9, 5.0))
  find_best_counter(tab)
  show_as_printed(tab)
  expect status(tab).starts_with("630 arrangements") and not tab.is_visible(find)
  expect figures(tab, card) == ["2", "1.8 m", "0.0 m", "27.6 m"]
  warning = css("#swaps .alert")
  expect tab.has_text(warning, "Chair 3's tray and visitor are left out.")
  expect tab.bounding_box(warning).y < tab.bounding_box(css(card)).y
  expect tab.bounding_box(css("#swaps")).height < F64(sheet_height) and not tab.is_visible(use_it)

  tab.set_printing(false)
  tab.click(use_it)
  for offset, name in ["Wash", "Pack", "Sterilize", "Store"] {
    expect tab.is_visible("{name}, column {16 + offset}, row 1, facing south")
  }

  tab.click("Undo")
  find_best_counter(tab)
  expect tab.is_visible(use_it)
  tab.click("Undo")
  expect tab.count(warning) == 0 and has_no_result(tab) and totals(tab) == ["5", "3.6 m", "1.2 m"]
}

// What becomes of a plan that Start from or Open replaces.
import json
import test_tabs { BrowserTab, css, open_tab }
import ./acting { totals }
import ./sketch { counter_at }

with test_tabs

const previous_plan = "My previous plan"
const swapped_totals: List<Text> = ["4", "2.4 m", "0.0 m"]

fn start_from(tab: BrowserTab, label: Str) {
  tab.click("Start from")
  tab.click(label)
}

fn open_file(tab: BrowserTab, text: Str) {
  tab.add_file("plan.json", "application/json", text.bytes)
  tab.type(css("input[type=file]"), "plan.json")
}

fn offers_previous(tab: BrowserTab) -> Bool {
  tab.click("Start from")
  is_offered = tab.is_visible(previous_plan)
  tab.press("escape")
  is_offered
}

test "my plan comes back after a look at the examples or a file, and a reload" {
  tab = open_tab("/")
  expect not offers_previous(tab)
  tab.click("Swap Pack and Sterilize")
  start_from(tab, "Two corridors")
  start_from(tab, "An empty floor")
  tab.reload()
  expect offers_previous(tab)
  start_from(tab, previous_plan)
  expect totals(tab) == swapped_totals

  open_file(tab, json.encode(counter_at(11, 17, 12, 14)))
  tab.reload()
  start_from(tab, previous_plan)
  expect totals(tab) == swapped_totals
  start_from(tab, previous_plan)
  expect totals(tab) == ["1", "1.2 m", "3.0 m"]

  open_file(tab, "not a plan")
  expect totals(tab) == ["1", "1.2 m", "3.0 m"]
  start_from(tab, previous_plan)
  expect totals(tab) == swapped_totals
  tab.click("Undo")
  expect totals(tab) == ["1", "1.2 m", "3.0 m"]
}

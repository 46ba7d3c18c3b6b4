// What becomes of a plan that Start from or Open replaces.
import json
import test_tabs { BrowserTab, css, open_tab }
import ./acting { open_plan, totals }
import ./sketch { counter_at }

with test_tabs

const previous_plan = "My previous plan"
const swapped_totals: List<Text> = ["4", "2.4 m", "0.0 m"]

fn start_from(tab: BrowserTab, label: Str) {
  tab.click("Start from")
  tab.click(label)
}

fn open_file(tab: BrowserTab, text: Str) {
  tab.add_file("plan.json", "application/json", text.bytes)
  tab.type(css("input[type=file]"), "plan.json")
}

fn offers_previous(tab: BrowserTab) -> Bool {
  tab.click("Start from")
  is_offered = tab.is_visible(previous_plan)
  tab.press("escape")
  is_offered
}

test "my plan comes back after a look at the examples or a file, and a reload" {
  tab = open_tab("/")
  expect not offers_previous(tab)
  tab.click("Swap Pack and Sterilize")
  start_from(tab, "Two corridors")
  start_from(tab, "An empty floor")
  tab.reload()
  expect offers_previous(tab)
  start_from(tab, previous_plan)
  expect totals(tab) == swapped_totals

  open_file(tab, json.encode(counter_at(11, 17, 12, 14)))
  tab.reload()
  start_from(tab, previous_plan)
  expect totals(tab) == swapped_totals
  start_from(tab, previous_plan)
  expect totals(tab) == ["1", "1.2 m", "3.0 m"]

  open_file(tab, "not a plan")
  expect totals(tab) == ["1", "1.2 m", "3.0 m"]
  start_from(tab, previous_plan)
  expect totals(tab) == swapped_totals
  tab.click("Undo")
  expect totals(tab) == ["1", "1.2 m", "3.0 m"]
}

type Step =
  | start(Example)
  | open_example(Example)
  | open_mine
  | bring_back
  | edit_plan
  | undo
  | redo
  | reload

fn saved_plan(tab: BrowserTab) -> Plan {
  json.decode<Plan>(tab.stored(:local, "instrument-routes") else panic("nothing is saved"))
}

test "after any steps and a reload, the last plan of mine that was replaced comes back" (
  steps: List<Step>,
) {
  set_time_limit(120s)
  tab = open_plan(counter_at(12, 11, 17, 14))
  var last_replaced: Plan? = none
  for step in steps {
    before = saved_plan(tab)
    match step {
      :start(example) => start_from(tab, example.label)
      :open_example(example) => open_file(tab, json.encode(example.plan()))
      :open_mine => open_file(tab, json.encode(counter_at(11, 17, 12, 14)))
      :bring_back => if last_replaced is some(plan) {
        start_from(tab, previous_plan)
        expect saved_plan(tab) == plan
      }
      :edit_plan => tab.click("Sterilizer needs water")
      :undo => tab.press("ctrl+z")
      :redo => tab.press("ctrl+shift+z")
      :reload => tab.reload()
    }

    if step is :start(_) | :open_example(_) | :open_mine | :bring_back
        and saved_plan(tab) != before
        and Example.all.all(example => example.plan() != before) {
      last_replaced = before
    }
  }

  tab.reload()
  expect offers_previous(tab) == (last_replaced is not none)
  if last_replaced is some(plan) {
    start_from(tab, previous_plan)
    expect saved_plan(tab) == plan
  }
}

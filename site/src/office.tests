// What becomes of a plan that Start from or Open replaces.
import json
import random
import test_tabs { BrowserTab, css, open_tab }
import ./acting { drag, open_file, open_plan, start_from, totals }
import ./sketch { counter_at, floor_of }

with test_tabs

const previous_plan = "My previous plan"
const swapped_totals: List<Text> = ["4", "2.4 m", "0.0 m"]

fn offers_previous(tab: BrowserTab) -> Bool {
  tab.click("Start from")
  is_offered = tab.is_visible(previous_plan)
  tab.press("escape")
  is_offered
}

fn saved_plan(tab: BrowserTab) -> Plan {
  json.decode<Plan>(tab.stored(:local, "instrument-routes") else panic("nothing is saved"))
}

test "my plan comes back after a look at the examples or a file, and a reload" {
  tab = open_tab("/")
  expect not offers_previous(tab)
  tab.click("Swap Pack and Sterilize")
  start_from(tab, "Two corridors")
  start_from(tab, "An empty floor")
  tab.reload()
  expect offers_previous(tab)
  start_from(tab, previous_plan)
  expect totals(tab) == swapped_totals

  open_file(tab, json.encode(counter_at(11, 17, 12, 14)))
  tab.reload()
  start_from(tab, previous_plan)
  expect totals(tab) == swapped_totals
  start_from(tab, previous_plan)
  expect totals(tab) == ["1", "1.2 m", "3.0 m"]

  open_file(tab, "not a plan")
  expect totals(tab) == ["1", "1.2 m", "3.0 m"]
  start_from(tab, previous_plan)
  expect totals(tab) == swapped_totals
  tab.click("Undo")
  expect totals(tab) == ["1", "1.2 m", "3.0 m"]
}

// A tab that shows "The narrow floor", with the swapped floor as its previous plan.
fn tab_with_previous() -> BrowserTab {
  tab = open_tab("/")
  tab.click("Swap Pack and Sterilize")
  start_from(tab, "The narrow floor")
  tab
}

const changed_totals: List<Text> = ["2", "0.6 m", "0.0 m"]

// A tab that shows a changed "Two corridors", with the swapped floor as its previous plan.
fn tab_with_two_plans() -> BrowserTab {
  tab = open_tab("/")
  tab.click("Swap Pack and Sterilize")
  start_from(tab, "Two corridors")
  tab.click("Sterilizer needs water")
  tab
}

fn figures(tab: BrowserTab) -> List<Text> { tab.texts(css(".layout:first-child .value")) }

test "a look at my previous plan can be undone and redone, and a reload loses neither plan" {
  tab = tab_with_two_plans()
  (swapped, changed) = (swapped_totals + ["36.0 m"], changed_totals + ["40.8 m"])
  start_from(tab, previous_plan)
  tab.click("Undo")
  is_redone = each(false, true)
  if is_redone { tab.click("Redo") }
  tab.reload()
  expect figures(tab) == if is_redone { swapped } else { changed }
  start_from(tab, previous_plan)
  expect figures(tab) == if is_redone { changed } else { swapped }
}

test "undoing Start from or Open puts back the previous plan" {
  tab = tab_with_two_plans()
  if each(false, true) {
    open_file(tab, json.encode(counter_at(11, 17, 12, 14)))
  } else {
    start_from(tab, "An empty floor")
  }

  tab.click("Undo")
  expect totals(tab) == changed_totals
  start_from(tab, previous_plan)
  expect totals(tab) == swapped_totals
}

test "undoing the first replacement leaves no previous plan, until it's redone" {
  tab = open_tab("/")
  tab.click("Swap Pack and Sterilize")
  start_from(tab, "Two corridors")
  tab.click("Undo")
  expect not offers_previous(tab)
  tab.click("Redo")
  start_from(tab, previous_plan)
  expect totals(tab) == swapped_totals
}

test "an example that's changed and changed back by hand doesn't push my plan out" {
  tab = tab_with_previous()

  // This leaves the two stations in each other's places in the list of pieces.
  tab.click("Swap Pack and Store")
  drag(tab, (11.5, 0.5), (13.5, 0.5))
  start_from(tab, "Two corridors")
  start_from(tab, previous_plan)
  expect totals(tab) == swapped_totals
}

test "a file of the plan that's showing doesn't push my plan out, unless it renumbers the chairs" {
  tab = tab_with_previous()
  mine = floor_of([(:chair, 3, 3), (:chair, 9, 3), (:bench, 1, 8)], [])
  open_file(tab, json.encode(mine))
  open_file(tab, json.encode(floor_of([(:bench, 1, 8), (:chair, 3, 3), (:chair, 9, 3)], [])))
  start_from(tab, previous_plan)
  expect totals(tab) == swapped_totals

  open_file(tab, json.encode(mine))
  open_file(tab, json.encode(floor_of([(:chair, 9, 3), (:chair, 3, 3), (:bench, 1, 8)], [])))
  start_from(tab, previous_plan)
  expect saved_plan(tab) == mine
}

test "only Start from and Open keep a plan, and an empty floor of another size is mine" {
  tab = open_tab("/")
  tab.click("Swap Pack and Sterilize")
  tab.click("Swap Pack and Store")
  expect not offers_previous(tab)

  start_from(tab, "An empty floor")
  tab.click("Floor size")
  tab.click("More length")
  tab.press("escape")
  start_from(tab, "Two corridors")
  start_from(tab, previous_plan)
  expect tab.texts(css(".measure")) == ["12.6 m", "4.8 m"]
}

test "the plan that one tab replaces is offered in another" {
  other = open_tab("/")
  _ = tab_with_previous()
  start_from(other, previous_plan)
  expect totals(other) == swapped_totals
}

test "a tab that missed another's saves neither overwrites the previous plan nor offers an old one" {
  tab = tab_with_previous()
  tab.click("Swap Pack and Store")
  newer = counter_at(11, 17, 12, 14)
  tab.store(:local, "instrument-routes-previous", json.encode(newer), is_heard: false)
  tab.store(:local, "instrument-routes", json.encode(Example.two_corridors.plan()), is_heard: false)
  start_from(tab, each("Two corridors", "An empty floor"))
  start_from(tab, previous_plan)
  expect saved_plan(tab) == newer
}

test "a previous plan that can't be read isn't offered" {
  tab = tab_with_previous()
  tab.store(:local, "instrument-routes-previous", `{"room":`)
  tab.reload()
  expect not offers_previous(tab)
}

test "a browser that can't save still replaces my plan, and has it after a reload" {
  tab = open_tab("/")
  tab.click("Swap Pack and Sterilize")
  tab.set_storage_full(true)
  start_from(tab, "An empty floor")
  expect totals(tab) == ["–", "–", "0.0 m"] and offers_previous(tab)
  tab.reload()
  expect totals(tab) == swapped_totals
}

test "a browser with room for just one plan keeps mine" {
  tab = open_tab("/")

  // A drag needs Chromium, which lets a site store 5 × 2^20 characters.
  drag(tab, (13.5, 0.5), (15.5, 0.5))
  tab.store(
    :local,
    "filler",
    "x".repeat(5 * 1024 * 1024 - json.encode(saved_plan(tab)).size - 1000),
  )
  start_from(tab, "Two corridors")
  expect tab.is_visible("This browser has no room to keep your plan, so it hasn't been replaced.")
  tab.reload()
  expect totals(tab) == swapped_totals
}

type Step = start | open_example | open_mine | bring_back | edit_plan | undo | redo | reload

// Each step redraws the page, so this takes a fixed number of them.
test "after any steps and a reload, the last plan of mine that was replaced comes back" {
  set_time_limit(120s)
  tab = open_plan(counter_at(12, 11, 17, 14))
  var dice = random.new(u32(each(0..12))), last_replaced: Plan? = none
  for _ in 0..16 {
    (step, example) =
      (Step.all[dice.below(Step.all.size)], Example.all[dice.below(Example.all.size)])
    before = saved_plan(tab)
    match step {
      :start => start_from(tab, example.label)
      :open_example => open_file(tab, json.encode(example.plan()))
      :open_mine => open_file(tab, json.encode(counter_at(11, 17, 12, 14)))
      :bring_back => if last_replaced is some(plan) {
        start_from(tab, previous_plan)
        expect saved_plan(tab) == plan
      }
      :edit_plan => tab.click("Sterilizer needs water")
      :undo => tab.press("ctrl+z")
      :redo => tab.press("ctrl+shift+z")
      :reload => tab.reload()
    }

    if step is :start | :open_example | :open_mine | :bring_back
        and saved_plan(tab) != before
        and Example.all.all(it => it.plan() != before) {
      last_replaced = before
    }
  }

  tab.reload()
  expect offers_previous(tab) == (last_replaced is not none)
  if last_replaced is some(plan) {
    start_from(tab, previous_plan)
    expect saved_plan(tab) == plan
  }
}

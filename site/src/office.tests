// Saving: my previous plan and Undo, two tabs, and a browser that can't read or can't save.
import json
import random
import test_tabs { BrowserTab, css, open_tab }
import ./acting {
  drag, figures, miss_a_save, open_file, open_plan, plan_key, previous_key, saved_plan, saved_text,
  start_drag, start_from, totals,
}
import ./sketch { counter_at, floor_of, with_pins }

with test_tabs

const previous_plan = "My previous plan"
const first_chair = "Chair 1, column 7, row 1, facing north"
const swapped_totals: List<Text> = ["4", "2.4 m", "0.0 m"]

fn offers_previous(tab: BrowserTab) -> Bool {
  tab.click("Start from")
  is_offered = tab.is_visible(previous_plan)
  tab.press("escape")
  is_offered
}

// My plan and my previous plan, as a reload would find them.
fn saved_plans(tab: BrowserTab) -> (Plan, Plan?) {
  kept = tab.stored(:local, previous_key) else "null"
  (saved_plan(tab), json.decode<Plan?>(kept))
}

// My previous plan, and Undo.

test "my plan comes back after a look at the examples or a file, and a reload" {
  tab = open_tab("/")
  expect not offers_previous(tab)
  tab.click("Swap Pack and Sterilize")
  start_from(tab, "Two corridors")
  start_from(tab, "An empty floor")
  tab.reload()
  expect offers_previous(tab)
  start_from(tab, previous_plan)
  expect totals(tab) == swapped_totals

  open_file(tab, json.encode(counter_at(11, 17, 12, 14)))
  tab.reload()
  start_from(tab, previous_plan)
  expect totals(tab) == swapped_totals
  start_from(tab, previous_plan)
  expect totals(tab) == ["1", "1.2 m", "3.0 m"]

  open_file(tab, "not a plan")
  expect totals(tab) == ["1", "1.2 m", "3.0 m"]
  start_from(tab, previous_plan)
  expect totals(tab) == swapped_totals
  tab.click("Undo")
  expect totals(tab) == ["1", "1.2 m", "3.0 m"]
}

// A tab that shows "The narrow floor", with the swapped floor as its previous plan.
fn tab_with_previous() -> BrowserTab {
  tab = open_tab("/")
  tab.click("Swap Pack and Sterilize")
  start_from(tab, "The narrow floor")
  tab
}

const changed_totals: List<Text> = ["2", "0.6 m", "0.0 m"]

// A tab that shows a changed "Two corridors", with the swapped floor as its previous plan.
fn tab_with_two_plans() -> BrowserTab {
  tab = open_tab("/")
  tab.click("Swap Pack and Sterilize")
  start_from(tab, "Two corridors")
  tab.click("Sterilizer needs water")
  tab
}

test "a look at my previous plan can be undone and redone, and a reload loses neither plan" {
  tab = tab_with_two_plans()
  (swapped, changed) = (swapped_totals + ["36.0 m"], changed_totals + ["40.8 m"])
  start_from(tab, previous_plan)
  tab.click("Undo")
  is_redone = each(false, true)
  if is_redone { tab.click("Redo") }
  tab.reload()
  expect figures(tab) == if is_redone { swapped } else { changed }
  start_from(tab, previous_plan)
  expect figures(tab) == if is_redone { changed } else { swapped }
}

test "undoing Start from or Open puts back the previous plan" {
  tab = tab_with_two_plans()
  if each(false, true) {
    open_file(tab, json.encode(counter_at(11, 17, 12, 14)))
  } else {
    start_from(tab, "An empty floor")
  }

  tab.click("Undo")
  expect totals(tab) == changed_totals
  start_from(tab, previous_plan)
  expect totals(tab) == swapped_totals
}

test "undoing the first replacement leaves no previous plan, until it's redone" {
  tab = open_tab("/")
  tab.click("Swap Pack and Sterilize")
  start_from(tab, "Two corridors")
  tab.click("Undo")
  expect not offers_previous(tab)
  tab.click("Redo")
  start_from(tab, previous_plan)
  expect totals(tab) == swapped_totals
}

test "an example that's changed and changed back by hand doesn't push my plan out" {
  tab = tab_with_previous()

  // This leaves the two stations in each other's places in the list of pieces.
  tab.click("Swap Pack and Store")
  drag(tab, (11.5, 0.5), (13.5, 0.5))
  start_from(tab, "Two corridors")
  start_from(tab, previous_plan)
  expect totals(tab) == swapped_totals
}

test "a file of the plan that's showing doesn't push my plan out, unless it renumbers the chairs" {
  tab = tab_with_previous()
  mine = floor_of([(:chair, 3, 3), (:chair, 9, 3), (:bench, 1, 8)], [])
  open_file(tab, json.encode(mine))
  open_file(tab, json.encode(floor_of([(:bench, 1, 8), (:chair, 3, 3), (:chair, 9, 3)], [])))
  start_from(tab, previous_plan)
  expect totals(tab) == swapped_totals

  open_file(tab, json.encode(mine))
  open_file(tab, json.encode(floor_of([(:chair, 9, 3), (:chair, 3, 3), (:bench, 1, 8)], [])))
  start_from(tab, previous_plan)
  expect saved_plan(tab) == mine
}

test "only Start from and Open keep a plan, and an empty floor of another size is mine" {
  tab = open_tab("/")
  tab.click("Swap Pack and Sterilize")
  tab.click("Swap Pack and Store")
  expect not offers_previous(tab)

  start_from(tab, "An empty floor")
  tab.click("Floor size")
  tab.click("More length")
  tab.press("escape")
  start_from(tab, "Two corridors")
  start_from(tab, previous_plan)
  expect tab.texts(css(".measure")) == ["12.6 m", "4.8 m"]
}

test "Undo goes back 200 steps, and no further" {
  set_time_limit(120s)
  tab = open_plan(floor_of([(:worktop, 1, 1)], []))
  tab.press_in("Worktop, column 1, row 1, facing south", "down")
  for _ in 0..100 {
    for key in ["right", "left"] { tab.press(key) }
  }

  for _ in 0..199 { tab.press("ctrl+z") }
  expect tab.is_visible("Worktop, column 2, row 2, facing south")
  tab.click("Undo")
  expect tab.is_visible("Worktop, column 1, row 2, facing south") and tab.is_disabled("Undo")
}

type Step = start | open_example | open_mine | bring_back | edit_plan | undo | redo | reload

// Each step redraws the page, so this takes a fixed number of them.
test "the last plan of mine that was replaced is kept, and Undo and Redo bring back both plans" {
  set_time_limit(120s)
  tab = open_plan(counter_at(12, 11, 17, 14))
  var dice = random.new(u32(each(0..12))), expected = saved_plans(tab)
  var earlier = List<(Plan, Plan?)>(), later = List<(Plan, Plan?)>()
  for _ in 0..16 {
    (step, example) =
      (Step.all[dice.below(Step.all.size)], Example.all[dice.below(Example.all.size)])
    var plan = copy expected.0
    match step {
      :start => {
        plan = example.plan()
        start_from(tab, example.label)
      }
      :open_example | :open_mine => {
        plan = if step == :open_mine { counter_at(11, 17, 12, 14) } else { example.plan() }
        open_file(tab, json.encode(plan))
      }
      :bring_back => if expected.1 is some(kept) {
        plan = kept
        start_from(tab, previous_plan)
      }
      :edit_plan => {
        plan.set_sterilizer_plumbed(not plan.is_sterilizer_plumbed)
        tab.click("Sterilizer needs water")
      }
      :undo => tab.press("ctrl+z")
      :redo => tab.press("ctrl+shift+z")
      :reload => tab.reload()
    }

    match step {
      :undo => if earlier.pop() is some(plans) { later.push(replace(edit expected, plans)) }
      :redo => if later.pop() is some(plans) { earlier.push(replace(edit expected, plans)) }
      :reload => (earlier, later) = ([], [])
      else => if plan != expected.0 {
        is_kept = step != :edit_plan and Example.all.all(it => it.plan() != expected.0)
        kept = copy if is_kept { some(expected.0) } else { expected.1 }
        earlier.push(replace(edit expected, (plan, kept)))
        later.clear()
      }
    }

    expect saved_plans(tab) == expected
  }

  tab.reload()
  expect offers_previous(tab) == (expected.1 is not none)
  if expected.1 is some(plan) {
    start_from(tab, previous_plan)
    expect saved_plan(tab) == plan
  }
}

// Two tabs.

test "another tab's change shows here, and can't be undone from here" {
  tab = open_tab("/")
  other = open_tab("/")
  drag(tab, (13.5, 0.5), (14.5, 0.5))
  start_drag(tab, (6.5, 1.5), (7.5, 1.5))
  other.focus(first_chair)
  other.click("Remove")
  tab.pointer_up()
  expect tab.texts(css(".board .chair-number")) == ["1", "2"] and tab.is_disabled("Undo")
  expect totals(tab) == totals(other)
}

test "a tab that slept through another's work doesn't save its old plan over it" {
  tab = open_tab("/")
  miss_a_save(tab, Example.two_corridors.plan())
  tab.press_in(first_chair, "right")
  tab.reload()
  expect tab.is_visible("Chair 1, column 7, row 5, facing south")
}

test "no way of changing the plan overwrites a save that this tab hasn't heard of" {
  set_time_limit(120s)
  tab = open_tab("/")
  tab.focus(first_chair)
  for key in ["right", "right", "ctrl+z"] { tab.press(key) }
  tab.focus("Bench, column 1, row 8, facing north")

  newer = miss_a_save(tab, Example.two_corridors.plan())
  clicks = each(
    "Undo",
    "Redo",
    "Turn",
    "Remove",
    "Sterilizer needs water",
    "Swap Pack and Store",
    "Start from/An empty floor",
    "Floor size/More length",
  )
  for label in clicks.split('/') { tab.click(label) }
  expect saved_text(tab) == newer
  expect tab.is_visible("Chair 1, column 7, row 5, facing south")
  expect tab.is_visible("The plan was changed in another tab. This is the latest, so try again.")
  expect tab.count(css(".toast")) == 1
  expect tab.is_disabled("Undo") and tab.is_disabled("Redo")
}

test "the plan that one tab replaces is offered in another" {
  other = open_tab("/")
  _ = tab_with_previous()
  start_from(other, previous_plan)
  expect totals(other) == swapped_totals
}

test "a tab that missed another's saves neither overwrites the previous plan nor offers an old one" {
  tab = tab_with_previous()
  tab.click("Swap Pack and Store")
  newer = counter_at(11, 17, 12, 14)
  miss_a_save(tab, newer, key: previous_key)
  miss_a_save(tab, Example.two_corridors.plan())
  start_from(tab, each("Two corridors", "An empty floor"))
  start_from(tab, previous_plan)
  expect saved_plan(tab) == newer
}

test "Undo doesn't overwrite a previous plan that another tab has kept" {
  tab = tab_with_two_plans()
  start_from(tab, "An empty floor")
  newer = counter_at(11, 17, 12, 14)
  is_heard = each(false, true)
  if is_heard {
    tab.store(:local, previous_key, json.encode(newer))
  } else {
    miss_a_save(tab, newer, key: previous_key)
  }

  tab.press("ctrl+z")
  expect saved_plans(tab) == (Example.empty_floor.plan(), some(newer)) and tab.is_disabled("Undo")
}

// A browser that can't read or can't save.

test "a saved plan that can't be read gives way to the example, and the page says so" {
  tab = open_tab("/")
  tab.store(:local, plan_key, `{"room":`)
  tab.reload()
  expect tab.is_visible(
    "The plan that was saved in this browser couldn't be read, so this is the example."
  )
  expect totals(tab) == ["5", "3.6 m", "1.2 m"]
}

test "editing and undo still work when the browser can't save" {
  tab = open_tab("/")
  tab.set_storage_full(true)
  tab.click("Swap Pack and Sterilize")
  expect totals(tab) == ["4", "2.4 m", "0.0 m"]
  tab.click("Undo")
  expect totals(tab) == ["5", "3.6 m", "1.2 m"]
}

test "an edit that couldn't be saved isn't taken for another tab's" {
  tab = open_tab("/")
  tab.press_in(first_chair, "right")
  tab.set_storage_full(true)
  for key in ["right", "down", "down", "ctrl+z"] { tab.press(key) }
  expect tab.is_visible("Chair 1, column 9, row 2, facing north")
}

test "a previous plan that can't be read isn't offered" {
  tab = tab_with_previous()
  tab.store(:local, previous_key, `{"room":`)
  tab.reload()
  expect not offers_previous(tab)
}

test "a browser that can't save still replaces my plan, and has it after a reload" {
  tab = open_tab("/")
  tab.click("Swap Pack and Sterilize")
  tab.set_storage_full(true)
  start_from(tab, "An empty floor")
  expect totals(tab) == ["–", "–", "0.0 m"] and offers_previous(tab)
  tab.reload()
  expect totals(tab) == swapped_totals
}

test "a browser with room for just one plan keeps mine" {
  tab = open_tab("/")

  // A drag needs Chromium, which lets a site store 5 × 2^20 characters.
  drag(tab, (13.5, 0.5), (15.5, 0.5))
  tab.store(
    :local,
    "filler",
    "x".repeat(5 * 1024 * 1024 - json.encode(saved_plan(tab)).size - 1000),
  )
  start_from(tab, "Two corridors")
  expect tab.is_visible("This browser has no room to keep your plan, so it hasn't been replaced.")
  expect not offers_previous(tab) and tab.is_disabled("Redo")
  tab.reload()
  expect totals(tab) == swapped_totals
}

// Leaves less room than any two of the next test's plans differ by.
fn fill_storage(tab: BrowserTab) {
  used = tab.stored_keys(:local).sum(key => key.size + (tab.stored(:local, key) else "").size)
  tab.store(:local, "filler", "x".repeat(5 * 1024 * 1024 - used - 200))
}

fn size_of(plans: (Plan, Plan?)) -> Int { json.encode(plans.0).size + json.encode(plans.1).size }

test "a replacement, its Undo or its Redo saves both plans if they fit, and otherwise neither" {
  set_time_limit(120s)

  // These are three plans of mine, from the smallest to the largest.
  plans: List<Plan> = [
    floor_of([(:chair, 3, 3)], []),
    counter_at(11, 17, 12, 14),
    with_pins(Example.narrow_floor.plan(), [:wash]),
  ]
  (first, second) = each((0, 1), (0, 2), (1, 0), (1, 2), (2, 0), (2, 1))
  (kept, mine) = (plans[first], plans[second])
  is_brought_back = each(false, true)
  other = if is_brought_back { kept } else { plans[3 - first - second] }
  tab = open_plan(kept)
  open_file(tab, json.encode(mine))

  // Only Chromium's storage fills up, and a question about layout moves the test there.
  _ = tab.bounding_box(css("#surface"))
  last_step = each(0..3)
  for step in 0..=last_step {
    before = saved_plans(tab)
    after: (Plan, Plan?) = if step == 1 { (mine, kept) } else { (other, mine) }
    if step == last_step { fill_storage(tab) }

    match step {
      0 if is_brought_back => start_from(tab, previous_plan)
      0 => open_file(tab, json.encode(other))
      1 => tab.click("Undo")
      else => tab.click("Redo")
    }

    fits = step < last_step or size_of(after) <= size_of(before)
    expect saved_plans(tab) == if fits { after } else { before }
  }
}

// Steps and questions that the page tests share.
import json
import test_tabs { BrowserTab, css, open_blank_tab, wait }
import ./plan { Plan }

// Where the browser keeps my plan and my previous plan.
pub const plan_key = "instrument-routes"
pub const previous_key = "instrument-routes-previous"

pub fn open_plan(plan: Plan, browser: Str = "tab") -> BrowserTab {
  tab = open_blank_tab(browser: browser)
  tab.store(:local, plan_key, json.encode(plan))
  tab.visit("/")
  tab
}

pub fn saved_text(tab: BrowserTab) -> Text {
  tab.stored(:local, plan_key) else panic("nothing is saved")
}

pub fn saved_plan(tab: BrowserTab) -> Plan { json.decode<Plan>(saved_text(tab)) }

// Another tab saves this plan while this one is asleep. Returns the text that it saved.
pub fn miss_a_save(tab: BrowserTab, plan: Plan, key: Str = plan_key) -> ignorable Text {
  text = json.encode(plan)
  tab.store(:local, key, text, is_heard: false)
  text
}

pub fn start_from(tab: BrowserTab, label: Str) {
  tab.click("Start from")
  tab.click(label)
}

pub fn open_file(tab: BrowserTab, text: Str) {
  tab.add_file("plan.json", "application/json", text.bytes)
  tab.type(css("input[type=file]"), "plan.json")
}

pub fn find_best_counter(tab: BrowserTab) {
  tab.click("Find the best counter")
  wait(1s)
}

// A4 on its side has room for 277 by 190 mm. This is that in pixels, at 96 to the inch.
const sheet_width = 1046
pub const sheet_height = 718

pub fn show_as_printed(tab: BrowserTab) {
  tab.resize(sheet_width, sheet_height)
  tab.set_printing(true)
}

// This and the steps that use it work on a floor of 20 by 8 squares.
pub fn point(tab: BrowserTab, x: F64, y: F64) {
  box = tab.bounding_box(css("#surface"))
  tab.point_at(css("#surface"), box.width * x / 20.0, box.height * y / 8.0)
}

pub fn start_drag(tab: BrowserTab, from: (F64, F64), to: (F64, F64)) {
  point(tab, from.0, from.1)
  tab.pointer_down()
  point(tab, to.0, to.1)
}

pub fn drag(tab: BrowserTab, from: (F64, F64), to: (F64, F64)) {
  start_drag(tab, from, to)
  tab.pointer_up()
}

pub fn press_at(tab: BrowserTab, x: F64, y: F64) { drag(tab, (x, y), (x, y)) }

// The figures beside the plan: conflicts, shared floor and doubling back.
pub fn totals(tab: BrowserTab) -> List<Text> { tab.texts(css(".totals dd")) }

pub fn hint(tab: BrowserTab) -> Text { tab.texts(css("#hint"))[0] }

// The figures on a layout's card: conflicts, shared floor, doubling back and trays carried. If my
// plan has a station without water, the number of those follows.
pub fn figures(tab: BrowserTab, card: Str = ".layout:first-child") -> List<Text> {
  tab.texts(css("{card} .value"))
}

pub fn warnings(tab: BrowserTab) -> List<Text> { tab.texts(css(".report .warning")) }

// Each ends with the button that closes it.
pub fn notices(tab: BrowserTab) -> List<Text> {
  tab.texts(css(".toast")).map(it => it.replace(" ×", ""))
}

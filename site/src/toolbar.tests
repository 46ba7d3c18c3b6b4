import test_tabs { BrowserTab, css, open_tab }
import ./acting { drag, hint, notices, point, press_at, saved_plan, start_drag, start_from, totals }
import ./grid { edge, square }

with test_tabs

test "a partition across the floor stops the visitors, and a doorway lets them through" {
  tab = open_tab("/")
  tab.click("Partition")
  drag(tab, (4.0, 0.1), (4.1, 7.9))
  expect tab.count(css(".board .lane.visitors")) == 0
  expect tab.texts(css(".report .alert"))
    == [1, 2, 3].map(n => "There's no way from the reception desk to chair {n}.")

  press_at(tab, 4.0, 3.5)
  expect tab.count(css(".report .alert")) == 0 and totals(tab) == ["5", "3.6 m", "1.2 m"]
}

test "a fourth chair gets routes of its own, once it's put where it fits" {
  tab = open_tab("/")
  tab.click("Add chair")
  press_at(tab, 12.0, 6.5)
  expect hint(tab) == "The chair is in the way."
  press_at(tab, 9.0, 6.5)
  expect hint(tab).starts_with("Chair 4 is selected.")
  expect tab.is_visible("Chair 4, column 9, row 6, facing south")
  expect tab.count(css(".board .lane.used")) == 12
    and tab.attribute("Move", "aria-pressed") == "true"
}

test "a station is offered only while it's missing, and turns away from the wall" {
  tab = open_tab("/")
  expect not tab.is_visible("Add packing station")
  press_at(tab, 13.5, 0.5)
  tab.press("delete")
  expect tab.texts(css(".report .alert")) == ["Still to place: Pack."]
  expect tab.count(css(".board .lane.used")) == 0

  tab.click("Add packing station")
  press_at(tab, 8.5, 7.5)
  expect tab.is_visible("Pack, column 9, row 8, facing north")
    and not tab.is_visible("Add packing station")
}

test "marking plumbing under a dry station ends the warning" {
  tab = open_tab("/")
  tab.click("Plumbing")
  drag(tab, (15.5, 0.5), (17.5, 0.5))
  expect tab.count(css(".board .plumbing")) == 0 and tab.count(css(".report .alert")) == 1
  press_at(tab, 17.5, 0.5)
  expect tab.count(css(".board .plumbing")) == 1 and tab.count(css(".report .alert")) == 0
}

test "Escape, an undo or another tool gives up a drag" {
  tab = open_tab("/")
  for key in ["escape", "ctrl+z", "p"] {
    start_drag(tab, (13.5, 0.5), (14.5, 0.5))
    expect totals(tab) == ["5", "3.0 m", "0.6 m"]
    tab.press(key)
    point(tab, 15.5, 0.5)
    tab.pointer_up()
    expect totals(tab) == ["5", "3.6 m", "1.2 m"] and tab.is_disabled("Undo")
  }
}

test "the keys alone can place a piece and draw a partition" {
  tab = open_tab("/")
  tab.click("Add cabinet")
  tab.press("r")
  for key in ["down", "down", "down", "enter"] { tab.press(key) }
  expect tab.is_visible("Cabinet, column 1, row 2, facing west")

  before = tab.count(css(".board .partition"))
  for key in ["p", "right", "right", "enter"] { tab.press(key) }
  expect tab.count(css(".board .partition")) == before + 1
}

const wash = "Wash, column 18, row 1, facing south"
const second_chair = "Chair 2, column 12, row 6, facing south"

test "after W, the arrows aim and Enter marks plumbing" {
  tab = open_tab("/")
  match each("tab", "click", "download", "just opened") {
    "tab" => tab.focus(wash)
    "click" => press_at(tab, 17.5, 0.5)
    "download" => tab.focus("Download")
    else => {}
  }

  for key in ["w", "right", "down", "down"] { tab.press(key) }
  expect tab.count(css(".aim-square")) == 1
  tab.press("enter")
  expect tab.count(css(".board .plumbing")) == 4 and saved_plan(tab).plumbing.has(square(1, 1))
}

test "after P on a page that has just been reloaded, the arrows and Enter draw a partition" {
  tab = open_tab("/")
  start_from(tab, "An empty floor")
  tab.reload()
  for key in ["p", "right", "enter"] { tab.press(key) }
  expect saved_plan(tab).partitions.keys() == [edge(square(0, 0), square(1, 0))]
}

test "wherever the focus is, a tool's key does as its button does" {
  set_time_limit(120s)
  (key, button) = each(("p", "Partition"), ("w", "Plumbing"))
  (clicked, tab) = (open_tab("/", browser: "laptop"), open_tab("/"))

  // These are all the kinds of control, but for an open menu, where a letter picks no tool.
  (opener, control) = each(
    ("", "Floor"),
    ("", wash),
    ("", "Print"),
    ("", "Move"),
    ("", "Add chair"),
    ("", "Sterilizer needs water"),
    ("", "Clean trays"),
    ("", "Find the best counter"),
    ("", "Shared floor"),
    ("", "Swap Pack and Store"),
    ("", "Start from"),
    (wash, "Remove"),
    ("Floor size", "More length"),
  )
  if not opener.is_empty() { tab.press_in(opener, "enter") }
  tab.press_in(control, key)
  clicked.click(button)
  for next in ["right", "down", "down", "enter"] {
    for each_tab in [tab, clicked] { each_tab.press(next) }
  }

  expect saved_plan(tab) == saved_plan(clicked) and tab.is_focused("Floor")
}

test "a tool's key leaves the aim where it is if the floor has the focus" {
  tab = open_tab("/")
  tab.focus("Floor")
  for key in ["p", "right", "down", "down", "w", "enter"] { tab.press(key) }
  expect saved_plan(tab).plumbing.has(square(1, 1))
}

fn tool_in_hand(tab: BrowserTab) -> Text {
  tab.texts(css(".toolbar [aria-pressed=true]")).join(" and ")
}

test "a second click puts a tool down, but a second key doesn't, and a menu keeps its letters" {
  tab = open_tab("/")
  for tool in ["Partition", "Move"] {
    tab.click("Partition")
    expect tool_in_hand(tab) == tool
  }

  for key in ["p", "p"] { tab.press(key) }
  expect tool_in_hand(tab) == "Partition"
  tab.press("m")
  expect tool_in_hand(tab) == "Move"

  tab.click("Start from")
  for key in ["p", "w"] { tab.press(key) }
  expect tool_in_hand(tab) == "Move"
  tab.press("escape")

  tab.press_in(second_chair, "backspace")
  expect tab.texts(css(".board .chair-number")) == ["1", "2"]
  expect tab.is_visible("Chair 2, column 17, row 6, facing south")
}

test "the sterilizer's switch leaves the tool in hand, but a swap or another plan puts it down" {
  tab = open_tab("/")
  tab.click("Partition")
  tab.click("Sterilizer needs water")
  expect tool_in_hand(tab) == "Partition"
  tab.click("Swap Pack and Store")
  expect tool_in_hand(tab) == "Move"

  tab.click("Plumbing")
  start_from(tab, "Two corridors")
  expect tool_in_hand(tab) == "Move"
  expect notices(tab)
    == ["Your plan has been replaced. Undo brings it back.", "Swapped Pack and Store."]
}

test "the sterilizer's switch leaves a chair selected, but a swap doesn't" {
  tab = open_tab("/")
  tab.focus(second_chair)
  tab.click("Sterilizer needs water")
  expect hint(tab).starts_with("Chair 2 is selected.")
  tab.click("Swap Pack and Store")
  expect tab.count(css(".handle[aria-pressed=true]")) == 0 and not tab.is_visible("Remove")
}

test "a second finger doesn't disturb a drag" {
  tab = open_tab("/")
  box = tab.bounding_box(css("#surface"))
  unit = box.width / 20.0
  tab.finger_down(css("#surface"), 6.5 * unit, 1.5 * unit)
  tab.finger_down(css("#surface"), 11.5 * unit, 6.5 * unit, finger: 2)
  tab.finger_move(css("#surface"), 7.5 * unit, 1.5 * unit)
  tab.finger_move(css("#surface"), 12.5 * unit, 6.5 * unit, finger: 2)
  tab.finger_up(finger: 2)
  expect tab.is_disabled("Undo")
  tab.finger_up()
  expect tab.is_visible("Chair 1, column 8, row 1, facing north")
  expect tab.is_visible("Chair 2, column 12, row 6, facing south")
}

test "worktops are laid one after another, until Escape" {
  tab = open_tab("/")
  tab.click("Add worktop")
  for x in [7.5, 8.5] { press_at(tab, x, 7.5) }
  tab.press("escape")
  press_at(tab, 9.5, 7.5)
  expect tab.count(css(".board .furniture.worktop")) == 4 + 2
}

test "a partition that's drawn past the desk comes away with the same drag" {
  tab = open_tab("/")
  before = tab.count(css(".board .partition"))
  tab.click("Partition")

  // The line is 8 squares long, and skips the middles of the cabinet and the desk.
  drag(tab, (2.0, 0.1), (2.0, 7.9))
  expect tab.count(css(".board .partition")) == before + 6
  drag(tab, (2.0, 0.1), (2.0, 7.9))
  expect tab.count(css(".board .partition")) == before
}

test "a station on a counter along the bottom wall faces the room" {
  tab = open_tab("/")
  tab.click("Add worktop")
  for x in [7.5, 8.5, 9.5] { press_at(tab, x, 7.5) }
  tab.press("escape")
  drag(tab, (13.5, 0.5), (8.5, 7.5))
  expect tab.is_visible("Pack, column 9, row 8, facing north")
  expect tab.count(css(".itineraries ol")) == 3
}

test "at 1280 px the sterilizer's switch is on the tools' row, however many pieces are offered" {
  tab = open_tab("/")

  // A scrollbar takes up to 17 px.
  tab.resize(each(1280, 1263), 800)
  expect tab.bounding_box(css(".toolbar")).height < 44.0
  start_from(tab, "An empty floor")
  (tools, switch) =
    (tab.bounding_box(css(".segmented")), tab.bounding_box(css(".water-switch input")))
  expect (switch.y + switch.height / 2.0 - tools.y - tools.height / 2.0).abs() < 2.0
    and not tab.overflows_horizontally(css(".board"))
}

import test_tabs { css, open_tab }
import ./acting { drag, figures, hint, open_plan, point, press_at, start_drag, totals }
import ./examples { Example }
import ./grid { Direction, edge, square }
import ./piece { Piece }
import ./sketch { bottom_counter }

with test_tabs

const first_totals: List<Text> = ["5", "3.6 m", "1.2 m"]
const first_chair = "Chair 1, column 7, row 1, facing north"

test "the routes follow a station while it's dragged, and the whole drag is one step to undo" {
  tab = open_tab("/")
  start_drag(tab, (13.5, 0.5), (14.5, 0.5))
  expect totals(tab) == ["5", "3.0 m", "0.6 m"] and tab.is_disabled("Undo")
  point(tab, 15.5, 0.5)
  tab.pointer_up()
  expect totals(tab) == ["4", "2.4 m", "0.0 m"]
  expect tab.is_visible("Sterilize, column 14, row 1, facing south")

  tab.click("Undo")
  expect totals(tab) == first_totals and tab.is_disabled("Undo")
  tab.click("Redo")
  tab.reload()
  expect totals(tab) == ["4", "2.4 m", "0.0 m"]
}

test "a chair that's dropped where it doesn't fit goes back, and the page says why" {
  tab = open_tab("/")
  start_drag(tab, (6.5, 1.5), (11.5, 6.5))
  expect tab.count(css(".ghost-piece.refused")) == 1
  tab.pointer_up()
  expect hint(tab) == "The chair is in the way." and tab.count(css(".ghost-piece")) == 0
  expect tab.is_visible(first_chair) and tab.is_disabled("Undo")
}

test "a click selects a chair and picks out its routes, and changes nothing" {
  tab = open_tab("/")
  press_at(tab, 11.5, 6.5)
  expect hint(tab).starts_with("Chair 2 is selected.") and tab.is_disabled("Undo")
  expect tab.count(css(".board .lane:not(.faded)")) == 7
  press_at(tab, 3.5, 5.5)
  expect tab.count(css(".board .lane.faded")) == 0 and not tab.is_visible("Remove")
}

test "a piece can be moved, turned and removed without a pointer" {
  tab = open_tab("/")
  tab.focus(first_chair)
  tab.press("up")
  expect hint(tab) == "There's no room for it that way."
  tab.press("right")
  tab.click("Turn")
  expect tab.is_visible("Chair 1, column 8, row 1, facing east")
  tab.click("Remove")
  expect tab.texts(css(".board .chair-number")) == ["1", "2"] and not tab.is_visible("Remove")
}

test "the arrows still move the focused piece after Undo and Redo by key" {
  tab = open_tab("/")
  tab.focus(first_chair)
  for key in ["right", "ctrl+z", "down"] { tab.press(key) }
  expect tab.is_visible("Chair 1, column 7, row 2, facing north")
  for key in ["ctrl+z", "ctrl+shift+z", "right"] { tab.press(key) }
  expect tab.is_visible("Chair 1, column 8, row 2, facing north")
}

test "whatever is undone or redone by key, just the piece that has the focus is selected" {
  set_time_limit(120s)
  tab = open_tab("/")

  // A swap or a removal puts another piece under the focus, and the last worktop's removal none.
  tab.click("Swap Pack and Store")
  tab.focus(
    each(
      first_chair,
      "Pack, column 12, row 1, facing south",
      "Worktop, column 19, row 1, facing south",
    )
  )
  tab.press(each("right", "r", "delete", "escape"))
  for key in ["ctrl+z", "ctrl+z", "ctrl+z", "ctrl+shift+z", "ctrl+shift+z"] {
    tab.press(key)
    expect tab.count(css(".handle:focus[aria-pressed=false]")) == 0
    expect tab.count(css(".handle[aria-pressed=true]:not(:focus)")) == 0
  }
}

test "Undo selects nothing with another tool in hand, or from its button" {
  tab = open_tab("/")
  tab.focus(first_chair)
  for key in ["right", "right"] { tab.press(key) }
  tab.click("Undo")
  expect not tab.is_visible("Remove")
  tab.focus("Chair 1, column 8, row 1, facing north")
  expect tab.is_visible("Remove")
  for key in ["p", "ctrl+z"] { tab.press(key) }
  expect not tab.is_visible("Remove") and tab.is_disabled("Undo")
}

test "dragging the washing station off the plumbing is allowed, with a warning" {
  tab = open_tab("/")
  drag(tab, (17.5, 0.5), (18.5, 0.5))
  expect tab.texts(css(".report .alert"))
    == ["The washing station needs water, but isn't on plumbing. Move Wash to column 18, row 1"]
  expect tab.count(css(".board .wash.dry")) == 1
}

test "a station that a worktop is moved onto faces as the worktop did, or else a free side" {
  (laid, faces, carried) =
    each((Direction.south, "north", "8.4 m"), (Direction.east, "east", "10.8 m"))
  var plan = bottom_counter(10, "wpzs", wet: [10])
  plan.put(Piece { kind: :worktop, corner: square(13, 7), facing: laid })

  tab = open_plan(plan)
  if each(false, true) {
    drag(tab, (13.5, 7.5), (12.5, 7.5))
  } else {
    tab.press_in("Worktop, column 14, row 8, facing {laid.name}", "left")
  }

  expect tab.is_visible("Store, column 14, row 8, facing {faces}")
  expect tab.attribute("Worktop, column 13, row 8, facing north", "aria-pressed") == "true"
  expect tab.count(css(".alert.warning")) == 0
  expect figures(tab) == ["1", "0.0 m", "0.0 m", carried]
}

test "if a worktop's front is blocked, a station keeps its own facing, unless that's to a wall" {
  set_time_limit(120s)
  (faced, column, laid, faces) = each(
    (Direction.west, 10, Direction.south, "west"),
    (Direction.south, 10, Direction.south, "north"),
    (Direction.east, 20, Direction.east, "west"),
  )
  var plan = Example.empty_floor.plan()
  corner = square(column - 1, 3)
  plan.put(Piece { kind: :pack, corner: square(4, 3), facing: faced })
  plan.put(Piece { kind: :worktop, corner, facing: laid })
  if laid == :south { plan.add_partition(edge(corner, corner.toward(laid))) }

  tab = open_plan(plan)
  pack = (4.5, 3.5)
  worktop = (F64(column) - 0.5, 3.5)
  if each(false, true) { drag(tab, pack, worktop) } else { drag(tab, worktop, pack) }
  expect tab.is_visible("Pack, column {column}, row 4, facing {faces}")
  expect tab.is_visible("Worktop, column 5, row 4, facing {faced.name}")
}

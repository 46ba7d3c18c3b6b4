// Pinning a station on the page.
import test_tabs { BrowserTab, css, open_tab }
import ./acting { drag, hint, open_file, press_at, start_from, totals }

with test_tabs

const sterilizer = "Sterilize, column 16, row 1, facing south"

fn pinned_sterilizer() -> BrowserTab {
  tab = open_tab("/")
  tab.press_in(sterilizer, "f")
  tab
}

fn pins_just_the_sterilizer(tab: BrowserTab) -> Bool {
  tab.count(css(".board .pin")) == 1 and tab.count(css(".board .pin.sterilize")) == 1
}

test "a selected station is pinned and unpinned by its button, and marked on every drawing" {
  tab = open_tab("/")
  press_at(tab, 15.5, 0.5)
  expect hint(tab).ends_with("F pins it.")
  tab.click("Pin")
  expect tab.is_visible("{sterilizer}, pinned") and hint(tab).ends_with("F unpins it.")
  expect totals(tab) == ["5", "3.6 m", "1.2 m"]
  for is_printing in [true, false] {
    tab.set_printing(is_printing)
    expect tab.count(css(".drawing")) == 3 and tab.count(css(".drawing .pin.sterilize")) == 3
  }

  expect tab.bounding_box(css(".board .pin"))
    .overlaps(tab.bounding_box(css(".board .furniture.sterilize")))
  tab.click("Unpin")
  expect tab.is_visible(sterilizer) and tab.count(css(".pin")) == 0
}

test "nothing but a selected station can be pinned" {
  tab = open_tab("/")
  tab.press("f")
  tab.press_in("Worktop, column 17, row 1, facing south", "f")
  expect tab.is_visible("Remove") and not tab.is_visible("Pin") and tab.is_disabled("Undo")
}

test "the table gives a pin as the reason, before water and in the order of the stations" {
  tab = pinned_sterilizer()
  expect tab.texts(css("tbody tr")) == [
    "Pack and Store Worse 3 7.2 m 2.4 m 49.2 m Swap",
    "Wash and Pack Ruled out: Wash would have no water",
    "Wash and Sterilize Ruled out: Sterilize is pinned",
    "Wash and Store Ruled out: Wash would have no water",
    "Pack and Sterilize Ruled out: Sterilize is pinned",
    "Sterilize and Store Ruled out: Sterilize is pinned",
  ]

  tab.press_in("Pack, column 14, row 1, facing south", "f")
  tab.press_in("Wash, column 18, row 1, facing south", "f")
  expect tab.texts(css("tbody tr")) == [
    "Wash and Pack Ruled out: Wash is pinned",
    "Wash and Sterilize Ruled out: Wash is pinned",
    "Wash and Store Ruled out: Wash is pinned",
    "Pack and Sterilize Ruled out: Pack is pinned",
    "Pack and Store Ruled out: Pack is pinned",
    "Sterilize and Store Ruled out: Sterilize is pinned",
  ]
  expect tab.texts(css(".layout h3")) == ["As drawn"]
}

test "a pin is undone, saved and downloaded, and makes an example my own plan" {
  tab = pinned_sterilizer()
  tab.click("Undo")
  expect tab.count(css(".pin")) == 0 and tab.is_disabled("Undo")
  tab.click("Redo")
  expect pins_just_the_sterilizer(tab)
  tab.reload()
  expect pins_just_the_sterilizer(tab)

  tab.click("Download")
  other = open_tab("/", browser: "laptop")
  open_file(other, tab.downloads()[0].text())
  expect pins_just_the_sterilizer(other)

  start_from(tab, "Two corridors")
  expect tab.count(css(".pin")) == 0
  start_from(tab, "My previous plan")
  expect pins_just_the_sterilizer(tab)
}

test "a pin goes with a station that's dragged, and doesn't outlast its removal" {
  tab = pinned_sterilizer()
  drag(tab, (15.5, 0.5), (13.5, 0.5))
  expect tab.is_visible("Sterilize, column 14, row 1, facing south, pinned")
  expect tab.is_visible("Pack, column 16, row 1, facing south")

  tab.click("Remove")
  tab.click("Add sterilizer")
  press_at(tab, 13.5, 0.5)
  expect tab.is_visible("Sterilize, column 14, row 1, facing south")
  expect tab.count(css(".pin")) == 0
}

test "on a phone, a station's three buttons don't squeeze its hint" {
  tab = pinned_sterilizer()
  tab.resize(360, 740)
  expect tab.is_visible("Unpin") and tab.bounding_box(css("#hint")).width > 300.0
}

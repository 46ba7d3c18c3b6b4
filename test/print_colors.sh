#!/bin/sh
# The print view has the same colors in dark mode as in light mode, and the screen stays dark.
# A page test can't read a color, so this compares pictures: of the first example, and of a floor
# that has warnings, a dry station and a selected piece.
set -eu
pictures=tmp/screenshots
rm -f "$pictures"/colors-*.png

for mode in light dark; do
  [ "$mode" = dark ] && is_dark=true || is_dark=false
  stet eval site/src/app.stet >/dev/null <<END
tab = open_blank_tab(); tab.set_dark_mode($is_dark); tab.set_reduced_motion(true); tab.visit("/")
  tab.screenshot("colors-screen-$mode")
  tab.set_printing(true); wait(1s); tab.screenshot("colors-print-$mode", whole_page: true)
  tab.press_in("Entrance, column 1, row 5, facing south", "delete"); tab.press_in("Wash, column 18, row 1, facing south", "right")
    tab.set_printing(true); wait(1s); tab.screenshot("colors-warnings-$mode", whole_page: true)
END
done

cmp "$pictures/colors-print-light.png" "$pictures/colors-print-dark.png"
cmp "$pictures/colors-warnings-light.png" "$pictures/colors-warnings-dark.png"
test -s "$pictures/colors-screen-light.png"
test -s "$pictures/colors-screen-dark.png"
if cmp -s "$pictures/colors-screen-light.png" "$pictures/colors-screen-dark.png"; then
  echo "The screen isn't dark in dark mode." >&2
  exit 1
fi

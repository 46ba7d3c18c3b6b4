# Clean and Used Instrument Routes

A planner for a small dental office. It traces used trays, clean trays and visitors across the
floor, marks where they meet and where the sterilizing counter doubles back, tests every swap of
two stations, and finds the best way to arrange the whole counter. It runs in the browser with no
server. It's written in Stet, whose pages are experimental, and it has only been tried in Chromium.

    stet run --watch    # serves it at http://127.0.0.1:8080
    stet test --scripts # runs the tests, some of which need Chromium
    stet prove          # proves the claims
    stet release        # writes the site to site/dist, which needs static hosting

## Using it

- **Drag** a piece, and the routes follow. Drop one station on another to swap them. Select a chair
  to see only its routes, and press **Walk the routes** to watch them.
- **Partition** draws along the grid lines, and **Plumbing** marks the squares that have water.
  Going over either again takes it away.
- Each conflict has a letter on the plan and in the list. Below, the two best swaps stand beside
  your plan, above a table of all six. **Print** puts all of that on paper, in the light colors.
  For every size of floor, one A4 sheet has the swaps' heading, the verdict, any warning, and the
  layouts side by side, each with its name, drawing and figures. The table may follow on the next.
- A floor with no route at all, of a tray or a visitor, has a dash for Conflicts and Shared floor.
  One with only visitors' routes shows 0.
- Swaps are advised once one tray has a route. If any chair lacks its tray's or its visitor's route,
  a warning above the layouts names the chair and what's left out, on screen and on the same sheet.
- **Find the best counter** tries every allowed arrangement, shows its progress and can be stopped.
  If the best beats yours, its card takes the second swap's place. Any change to the plan ends the
  search and removes its result, and undoing that change doesn't bring it back.
- While swaps are shown, the warning of a station without water has a button, such as **Move Wash to
  column 17, row 1**. It makes the smallest fix, as one step to undo, and isn't printed.
- **Pin** a selected station, and no advice moves it. You can still move it by hand, and its pin
  goes with it. Removing it removes its pin. Pins are part of the plan.
- The plan is saved in the browser. **Download** and **Open** carry it to another. If a tab has
  missed another's work, it drops your next change, shows the newer plan and says so.
- When **Start from** or **Open** replaces a plan of your own with a different one, yours is kept in
  the browser, and **Start from** offers it as "My previous plan". Only the latest is kept, and
  never an unchanged example or the unchanged empty floor. Undo also puts back the previous plan
  that there was before, or none if there was none, and Redo keeps the replaced plan again.
- A smaller floor drops the partitions and plumbing that no longer fit. The page says so at once,
  and Undo brings them back.
- A station that takes a worktop's place faces as the worktop did, or else turns to a free side.
  When the two change places, the plan is the same whichever you moved, by a drag or with the arrows.
- With keys, Tab reaches each piece, the arrows move it, R turns it, F pins or unpins a station and
  Delete removes it. M, P and W pick a tool, which the arrows aim and Enter uses. Escape lets go,
  Ctrl+Z undoes and Ctrl+Shift+Z redoes. After either, with Move in hand, the piece that has the
  focus is selected.
- P and W give the floor the focus, wherever it was. If it was elsewhere, the arrows aim from the top
  left square. In an open menu, a letter looks for an item and picks no tool.

## The best counter

- **The counter** is the four stations, and each worktop that's joined to one, side by side with no
  partition between, directly or through other worktops. Its squares are the places for stations.
- A station faces as the piece in its place did. If that side can't be reached on foot from the
  front of Wash, it takes the first of north, east, south and west that can. A worktop with no such
  side isn't a place, but still joins its neighbors.
- **An arrangement** puts the stations on four places, with worktops on the rest, and changes nothing
  else. A pinned station stays where it is, and one that needs water stays or lands on plumbing.
  Your own arrangement counts as one.
- **The best** is ranked as swaps are. A tie goes to the fewest stations moved, then to Wash furthest
  left, then highest, and then likewise for Pack, Sterilize and Store.
- With more than 12 places, pinned ones included, the button says that the counter is too long.
- If a swap has several reasons to be ruled out, the table gives a pin before water, and the earlier
  station in the sequence first.

## The move to water

- The button names the nearest place on the counter that has plumbing and that the station can take.
  Nearest is by the walk from the station's front to the place's front. A tie goes to the place
  furthest left, and then to the highest. The figures play no part, and there's no limit of 12.
- Whatever stood there goes to the square that the station left, and faces as the station did.
- No advice moves a pinned station, or takes one that needs water to a square without plumbing. So a
  pinned station gets no button, and a station can't take the place of one that's pinned or needs
  water. With nowhere to go, the warning has no button.
- The button is hidden while a drag shows a plan that you haven't let go of yet.

## The rules

**Proved,** for every plan. What's said of routes, conflicts and totals holds for each suggested
layout too. (`survey.stet`)

- Every tray route leaves a chair, stops at Wash, Pack, Sterilize and Store in that order, and comes
  back to the same chair. It's a used tray until the sterilizer, and a clean one after it.
  (`route_rules.stet`)
- Every visitor starts at the entrance, calls at the desk if there is one, and goes on from there to
  the chair. At each, they stop on the free side that's nearest on foot. (`route_rules.stet`)
- Each leg of any route is a shortest walk between its ends, and goes through no wall, partition or
  furniture. Nobody reaches a piece over a partition. (`floor.stet`, `plan.stet`)
- Each chair has one tray route and one visitor's route, unless that route can't be walked. Then a
  reason is recorded, and the obstacle that it names is really there. (`route_rules.stet`)
- Where different kinds of traffic (used trays, clean trays and visitors) take the same steps, each
  continuous stretch is one conflict, and each step counts once. Any other square where they meet is
  one crossing, unless all that happens there is that one tray ends and another begins, at a chair
  or the sterilizer. (`conflicts.stet`, `stretch.stet`)
- Pack or Sterilize is reported as doubling back just when it's on no shortest walk between its
  neighbors in the sequence, provided that all three can be reached. Its length is half of the extra
  walk, round partitions and furniture. (`double_back.stet`)
- The total of doubling back is the lengths at Pack and at Sterilize added together. So that no step
  counts twice, it's capped at the walk between those two. It's never less than either length.
  (`double_back.stet`, `survey.stet`)
- The other totals are those of these routes and conflicts. The list of findings has each conflict
  and each doubling back once, with its whole length. (`survey.stet`, `wording.stet`)
- There's at least one warning if there's no chair, if a chair lacks a route, or if a station lacks
  its water. Which warnings there are, and that none is a false alarm, is only tested.
  (`wording.stet`)
- The swaps have a warning of their own just when a chair of your plan lacks a route.
  (`wording.stet`)
- Each of the six swaps is tried once. A suggestion is your plan with just those two stations
  swapped. In it no pinned station moves, and a station that needs water either stays where it was
  or lands on plumbing. A swap is ruled out only for a pin, for water or for a missing station, and
  the reason given is true. The suggestions are ranked as "What the brief left open" says.
  (`swaps.stet`, `survey.stet`)
- The counter's places, and the way that a station faces on each, are as described above. Each
  allowed arrangement is counted once, and no other is. (`counter.stet`, `arrangement.stet`)
- The best counter is an allowed arrangement. It moves no pinned station, and takes none that needs
  water to a square without plumbing. No allowed arrangement beats it in the search's own ranking.
  That this is the swaps' ranking, with water first, is only tested. (`best_counter.stet`)
- A chair that has a tray's or a visitor's route in your plan has one with the best counter too.
  (`best_counter.stet`, `kept_routes.stet`)
- A move to water is found just when a tray has a route, the station lacks its water, and there's a
  place with plumbing that it can take. It's to the nearest such place, with ties as described above.
  (`water_move.stet`)
- That move puts the station on that place, and what stood there on the square that it left. Nothing
  else changes. No pinned station moves, no station loses the water that it needs, and every chair
  keeps its routes. (`water_move.stet`)
- Two plans with the same room, pieces, partitions, plumbing, pins and sterilizer switch get the same
  routes, conflicts, double-backs and totals, whatever order they were drawn in. (`survey.stet`)
- Pieces stay inside the walls and never overlap, no partition runs through one, and there's at most
  one of each station, one desk and one entrance. Only a station that's on the floor has a pin.
  (`plan.stet`)

**Where the proofs stop.** They say nothing about a call that panics or never ends, or about what
the page draws from these values. They take as given which squares a piece covers, which squares
people use it from, and how a number of steps is written in meters.

**Checked as it runs.** A saved plan or a file is refused unless it keeps the last of those rules.
A search gives no result unless its workers have tried every allowed arrangement, of the same plan.

**Only tested.**

- What the proofs take as given. The squares around each piece that people use are written out for
  all four ways that it can face.
- That the page shows the proved values: the report, the drawings, the table, the sentence that
  names the best swap, and the plan that **Use this** makes. These are read back for the first
  example, and for four floors with up to eight chairs.
- How arrangements are ranked, ties included, that your own is always among them, that the best is
  shown just when it beats yours, and that it leaves worktops behind, changes no other piece and
  opens no new route. These are compared with a slow model on random counters.
  (`counter_model.tests`)
- That a best counter is only shown, printed or used for the plan that it was found for, and that
  any change ends its search. So are the limit of 12 places, and all that its card shows.
- That the longest search ends, can be stopped, and leaves the page drawing, with real workers.
  (`test/search_in_workers.mjs`)
- That the water warning's button names the move's square and makes that move, once and as one step
  to undo, and which stations the page says were moved. The move is compared with a slow model too.
- The dashes of a floor with no route, and that the table's headings line up in print.
- Which reason the table gives when a swap has several, and that a pin goes with its station and is
  marked on each drawing.
- That Sterilize's entry says how much is also counted at Pack, where the total is less than the
  turns' sum. Along straight counters, the total is also compared with a count of retraced steps.
- That the swaps' warning is shown, names the right chairs and routes for every layout, and fits on
  one A4 sheet with their figures and the best counter.
- That the layouts are whole and side by side on one sheet, in PDFs that Chromium prints.
  (`test/print_sheets.mjs`, and `slow/print_every_size.mjs` for all 300 sizes, which is run by hand)
- That the print view looks the same in dark mode as in light. (`test/print_colors.sh`)
- That nothing panics, on random floors and on a corridor that winds through the largest one.
- Which of several equally short walks is taken, and which kinds of traffic a conflict's entry names
  and how far each pair goes together. Both are compared with slow models on random floors.
- That the same floor gets the same swaps in the same order, and the same letters, names, warnings
  and picture. Random floors are redrawn in random orders and compared.
- What each drag, key and button does to the plan, saving and undo, and all the wording. Random
  stations and worktops are moved onto each other in all four ways, and the plans compared.
- That the last plan of yours that was replaced is kept, and that Undo and Redo bring back both
  plans. What's saved is compared with a model after each of many random steps, and is checked in a
  browser that's nearly full. (`office.tests`)

**Limits.**

- A visitor calls at the free end of the desk that's nearer to the entrance, even if the other end
  would make the whole way shorter. If a partition parts the two, that can be 7.2 m for 4.2 m.
- A station that shares a chair's or the sterilizer's square is part of that handover.
- The search traces every route of every arrangement, and shares that among the computer's cores. On
  the largest floor, three chairs and eight places took 2.5 seconds with four cores, and 9 with one.
  Eight chairs and 12 places took half a minute with four.
- A drag changes the plan when you let go, so that's when it ends a search.
- Undo goes back 200 steps. A reload clears it, and so does a change in another tab.
- If several stations are blocked, only the first is named.
- A browser that's killed can lose its last minute of saves.

## What the brief left open

- The floor is a grid of 0.6 m squares, from 3.6 by 1.8 m up to 18 by 8.4 m, and nobody walks
  diagonally. A stretch is measured from the middle of its first square to the middle of its last,
  with any branches added.
- A route visits a station by stopping in front of it, and walking past isn't a visit. A tray that
  can't reach a station gets no route, and never one that skips it.
- Only different kinds of traffic conflict. A stretch is one conflict even if all three kinds use
  it, and its entry says how far each pair goes together. A used tray that ends where a clean one
  begins is a handover, and isn't a conflict unless someone else comes through that square.
  That's only so at a chair and at the sterilizer.
- The floor can't say which of several equally short walks someone takes, so one rule does. All the
  visitors are traced first, and then the trays. Both go by where each chair's top left square is,
  from left to right, and from top to bottom within a column. Each leg takes the shortest walk that
  best keeps clear of the other kinds of traffic traced before it.
- That rule doesn't look for the fewest conflicts, so another choice of shortest walks could have
  fewer. **A floor's mirror image can get other figures and other advice,** and so can a floor
  that's turned round, since another chair then goes first. Nor can a chair itself be mirrored: its
  headrest is always on the same side. "The narrow floor" has 3.6 m of shared floor, and its mirror
  image has 6.0 m.
- Chairs are numbered in the order that they were placed, and keep their numbers when they're moved.
  The numbers affect no route. Trays' stops are listed by number, and chairs' warnings in the order
  of tracing. Tab goes through the pieces in the order that they were placed.
- A conflict is named after the nearest chair, station, desk or entrance. A tie goes to the one on
  the left, and then to the upper one.
- The counter doubles back at a station that's on no shortest walk between its two neighbors in the
  sequence. The length is half of the extra walk, compared with going straight from the station
  before to the station after.
- Washing always needs water, and the sterilizer does if you say so. A station has water when its
  own square is marked. You may drag one off the plumbing yourself, and the page then warns you.
- Swaps are ranked by stations without water, then shared floor plus doubling back, then the number
  of conflicts, and then the distance that trays are carried.
- A plan is unchanged if it's the same floor with the same pins and chairs' numbers. So an empty
  floor that you've resized is a plan of your own, and so is an example with a pin.
- Choosing "My previous plan" keeps the plan that it replaces in turn.
- If the browser has room for just one of the two changes, to your plan and to "My previous plan",
  and a reload would then lose a plan, neither is made, and the page says so. That goes for Undo and
  Redo too.

## The code

All of it is in `site/src`.

| | |
|-|-|
| The plan | `grid`, `piece`, `plan`, `examples` |
| Routes | `floor`, `lane`, `traffic`, `routes`, and `route_rules` for what's claimed of them |
| What's found | `stretch`, `conflicts`, `double_back`, `survey`, `swaps`, `wording` |
| The best counter | `counter`, `arrangement` and `best_counter` have the rules, `kept_routes` a proof, and `search` the state |
| The move to water | `water_move` has the rules, and `report` the button |
| Editing | `arrange` and `gesture` have the rules, and `office` and `editor` the state |
| Drawing | `shapes`, `journey`, `furniture`, `drawing`, `playback` |
| The page | `app`, `board`, `toolbar`, `plan_menus`, `report`, `itineraries`, `comparison`, `search_bar`, `swap_table`, `notes` |

It uses Stet's look, icons, menus, toasts, tooltips, shortcuts, file button, undo, data table and workers.
It leaves out extra/zoomable, whose drag pans the picture where a drag here has to move a piece or
draw a partition, and extra/sortable, since pieces go on a floor and not in a list. With Undo for
every change, it needs no dialog to ask "Are you sure?".

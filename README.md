# Clean and Used Instrument Routes

This page helps a dentist lay out a small office so that used instruments, clean instruments and
visitors keep out of each other's way. You place the chairs, the partitions and the four stations of
the sterilizing counter, which are Wash, Pack, Sterilize and Store. The page traces everyone's
routes, marks where they meet, suggests a better counter, and prints the layouts side by side.

## Starting it

In this folder, run the following command, and then open http://127.0.0.1:8080.

    stet run --watch

The page runs in the browser, with no server of its own. To publish it, run `stet release` and put
`site/dist` on any static host. It's written in Stet, whose pages are experimental, and it has only
been tried in Chromium.

## An example

1. **Open the page.** A new browser shows "The narrow floor", which has three chairs. If yours shows
   another plan, choose that one under **Start from**. Used trays are red, clean trays are green
   and visitors are purple.
2. **Read the figures beside the plan.** There are **5** conflicts, which are places where different
   kinds of traffic meet. They share **3.6 m** of floor in all. Half of that is conflict A, "Shared
   stretch near Chair 1". Doubling back is **1.2 m**, because the counter runs Store, Pack,
   Sterilize, Wash from the left. A tray passes Sterilize on its way to Pack, and has to come back.
3. **Scroll down to "Would swapping two stations help?"** The page answers "Yes. The best is to swap
   Pack and Sterilize." It shows these three layouts. Trays carried is the whole distance when each
   chair's tray goes round once, and lower is better for every figure.

   | Layout | Conflicts | Shared floor | Doubling back | Trays carried |
   |-|-|-|-|-|
   | As drawn | 5 | 3.6 m | 1.2 m | 43.2 m |
   | Swap Pack and Sterilize | 4 | 2.4 m | 0.0 m | 36.0 m |
   | Swap Sterilize and Store | 3 | 7.2 m | 1.2 m | 46.8 m |

   The last has the fewest conflicts, but it's marked "Worse", since it shares twice as much floor.
4. **Press "Use this" on "Swap Pack and Sterilize".** Your plan now has 4 conflicts, 2.4 m of shared
   floor and no doubling back. The page says "No single swap improves on this layout."
5. **Press "Find the best counter",** which also tries the stations in the worktops' places. After a
   few seconds it says "630 arrangements were allowed. No arrangement is better than yours."
6. **Press "Print".** You get three A4 sheets. The first has your improved plan and its conflicts,
   the second has the layouts and a table of every swap, and the third explains the figures.

For your own office, choose "An empty floor" under **Start from**, and set the **Floor size**. Add
the entrance, the chairs and the four stations, and mark the plumbing. The warnings beside the plan
say what's still missing.

## What is proved, and what is only tested

**The main rules for routes, figures and advice are proved,** which means that `stet prove` has
checked them for every possible plan. Each proved rule below begins with "Proved", and ends with the
files that hold its claims. What's proved of routes and figures holds for each suggested layout too.

The proofs say nothing about a call that panics or never ends, or about what the page draws from the
proved values. They take as given which squares a piece covers, which squares people use it from,
and how a number of steps is written in meters.

**Those things, and every rule that isn't marked, are only tested.** That includes all editing,
saving, wording and printing. `stet test --scripts` runs the tests, some of which need Chromium.

- Slow models check the choice among equally short walks, each conflict's entry, the total of
  doubling back on straight counters, the best counter and the move to water. Another model checks
  what's saved after each of many random steps.
- Tests use the page as a person would, and read back its figures, drawings, warnings and advice.
  They do so for the examples, for floors with up to eight chairs, in two tabs, and in a browser
  that's nearly full.
- Random floors are redrawn in other orders, and their stations and worktops moved onto each other.
  Nothing may panic on them, or on a corridor that winds through the largest floor.
- The scripts in `test/` print real PDFs, compare the printed colors, and run the longest search in
  real workers. `slow/print_every_size.mjs` prints all 300 sizes of floor, and is run by hand.

Two rules are checked as the page runs, and are marked "Checked".

## The rules

### The floor

- The floor is a grid of 0.6 m squares, from 3.6 by 1.8 m up to 18 by 8.4 m. Making it smaller drops
  the partitions and plumbing that no longer fit. The page says so at once, and Undo brings them
  back.
- **Proved.** Pieces stay inside the walls and never overlap, and no partition runs through one.
  There's at most one of each station, one desk and one entrance. Only a station that's on the floor
  has a pin. (`plan`)
- **Checked.** A saved plan or a file is refused unless it keeps that rule.
- Chairs are numbered in the order that they were placed, and keep their numbers when they're moved.
- **Proved.** Two plans with the same room, pieces, partitions, plumbing, pins and sterilizer switch
  get the same routes, conflicts, doubling back and totals, whatever order they were drawn in. So
  the chairs' numbers affect no route. (`survey`)
- Such plans also get the same swaps in the same order, and the same letters, names, warnings and
  picture, apart from the chairs' numbers.

### Editing

- Drag a piece, and the routes follow. The plan itself changes when you let go.
- Drop a station on another station or on a worktop, and the two change places. The plan is the same
  whichever of the two you moved, by a drag or with the arrows.
- A station that you put in a worktop's place faces as the worktop did, if that side is free. If
  not, it tries the way that it faced before, or the opposite way if that's the outer wall, and then
  north, east, south and west. With no side free, it faces as the worktop did.
- **Partition** draws along the grid lines, and **Plumbing** marks squares. Going over either again
  takes it away. A second click on a tool's button goes back to **Move**.
- Tab reaches each piece, in the order that they were placed. The arrows move it, R turns it, F pins
  or unpins a station, and Delete or Backspace removes it. Escape lets go.
- M, P and W pick a tool, which the arrows aim and Enter uses. P and W give the floor the focus, and
  if it was elsewhere, the arrows aim from the top left square. In an open menu, a letter looks for
  an item and picks no tool.
- Ctrl+Z undoes, and Ctrl+Shift+Z redoes. After either, with Move in hand, the piece that has the
  focus is selected. Undo goes back 200 steps. A reload clears it, and so does a change in another
  tab.

### Routes

- **Proved.** Every tray's route leaves a chair, stops at Wash, Pack, Sterilize and Store in that
  order, and comes back to the same chair. It's a used tray until the sterilizer, and a clean one
  after it. (`route_rules`)
- A tray visits a station by stopping in front of it, and walking past isn't a visit. A tray that
  can't reach a station gets no route, and never one that skips it.
- **Proved.** Every visitor starts at the entrance, calls at the desk if there is one, and goes on
  from there to the chair. At each, they stop on the free side that's nearest on foot.
  (`route_rules`)
- So a visitor takes the desk's nearer end even if the other would make the whole way shorter. If a
  partition parts the two ends, that can be 7.2 m for 4.2 m.
- **Proved.** Each leg of a route is a shortest walk between its ends. It takes no diagonal step,
  and goes through no wall, partition or furniture. Nobody reaches a piece over a partition.
  (`floor`, `plan`)
- **Proved.** Each chair has one tray's route and one visitor's route, unless that route can't be
  walked. Then a reason is recorded, and the obstacle that it names is really there. (`route_rules`)
- One rule chooses among equally short walks. All the visitors are traced first, and then the trays.
  Both go by each chair's top left square, from left to right, and from top to bottom within a
  column. Each leg takes the walk that best keeps clear of the other kinds of traffic traced before
  it.
- That rule doesn't look for the fewest conflicts, so another choice of walks could have fewer. **A
  floor's mirror image can get other figures and other advice,** and so can a floor that's turned
  round, since another chair then goes first. Nor can a chair be mirrored, as its headrest is always
  on the same side. "The narrow floor" has 3.6 m of shared floor, and its mirror image has 6.0 m.
- Select a chair to see only its routes, and press **Walk the routes** to watch them. The trays'
  stops are listed by the chairs' numbers.

### Conflicts and handovers

- Only different kinds of traffic conflict. The kinds are used trays, clean trays and visitors.
- A handover is where a used tray ends and a clean one begins, or the other way round. There's only
  one at a chair or the sterilizer, and a station that's used from the same square is part of it.
- **Proved.** Where different kinds take the same steps, each continuous stretch is one conflict,
  even if all three kinds use it, and each step counts once. Any other square where they meet is one
  crossing, unless all that happens there is a handover, with nobody else coming through.
  (`conflicts`, `stretch`)
- A stretch is measured from the middle of its first square to the middle of its last, with any
  branches added. Its entry says how far each pair of kinds goes together.
- Each conflict has a letter, on the plan and in the list. It's named after the nearest chair,
  station, desk or entrance. A tie goes to the one on the left, and then to the upper one.

### Doubling back

- **Proved.** The counter doubles back at Pack or Sterilize just when that station is on no shortest
  walk between its neighbors in the sequence, provided that all three can be reached. The length is
  half of the extra walk, round partitions and furniture, compared with going straight from the
  station before to the station after. (`double_back`)
- **Proved.** The total is the lengths at Pack and at Sterilize added together. So that no step
  counts twice, it's capped at the walk between those two. It's never less than either length.
  (`double_back`, `survey`)
- Where the total is less than that sum, Sterilize's entry says how much is also counted at Pack.

### Totals and warnings

- **Proved.** The other totals are those of the routes and conflicts above. The list of findings has
  each conflict and each doubling back once, with its whole length. (`survey`, `findings`)
- A floor with no route at all has a dash for Conflicts and Shared floor. One with only visitors'
  routes shows 0.
- **Proved.** There's at least one warning if there's no chair, if a chair lacks a route, or if a
  station lacks its water. (`warnings`)
- Which warnings there are, and that none is a false alarm, is only tested. Chairs' warnings come in
  the order of tracing. If several stations are blocked, only the first is named.
- **Proved.** The layouts have a warning of their own just when a chair of your plan lacks a route.
  (`warnings`)
- That warning stands above them, and names each such chair and what's left out.

### Swaps

- Swaps are advised once one tray has a route. The two best stand beside your plan, above a table of
  all six.
- **Proved.** Each of the six swaps is tried once, and a suggestion is your plan with just those two
  stations swapped. A swap is ruled out only for a pin, for water or for a missing station, and the
  reason given is true. (`swaps`)
- If there are several reasons, the table gives a pin before water, and the earlier station in the
  sequence first.
- **Proved.** Swaps are ranked by stations without water, then by shared floor plus doubling back,
  then by the number of conflicts, and then by the distance that trays are carried. (`swaps`,
  `survey`)

### The best counter

- **Proved.** The counter is the four stations, and each worktop that's joined to one, side by side
  with no partition between, directly or through other worktops. Its squares are the places for
  stations. (`counter`)
- **Proved.** On a place, a station faces as the piece there did. If that side can't be reached on
  foot from the front of Wash, it takes the first of north, east, south and west that can. A worktop
  with no such side isn't a place, but still joins its neighbors. (`counter`)
- An arrangement puts the stations on four places, with worktops on the rest. It changes nothing
  else, and opens no new route. It's allowed if it keeps the rules on pins and water, as your own
  does.
- **Proved.** Each allowed arrangement is counted once, and no other is. The best counter is one of
  them, and none beats it in the search's own ranking. Every chair keeps the routes that it has in
  your plan. (`arrangement`, `best_counter`, `kept_routes`)
- That ranking is the swaps' one, which is only tested. A tie goes to the fewest stations moved,
  then to Wash furthest left, then highest, and then likewise for Pack, Sterilize and Store.
- **Checked.** A search gives no result unless its workers have tried every allowed arrangement, of
  the same plan.
- A search shows its progress, can be stopped, and leaves the page usable. If the best counter beats
  yours, its card takes the second swap's place. Any change to the plan ends the search and removes
  its result, and undoing that change doesn't bring it back.
- With more than 12 places, pinned ones included, the page says that the counter is too long.
- The search traces every route of every arrangement, and shares that among the computer's cores. On
  the largest floor, three chairs and eight places took 2.5 seconds with four cores, and 9 with one.
  Eight chairs and 12 places took half a minute with four.

### Pins

- **Pin** a selected station that's already fitted. Pins are part of the plan, and are marked on
  every drawing.
- **Proved.** No swap, best counter or move to water moves a pinned station. (`advice_rules`)
- You can still move it by hand, and its pin goes with it. Removing it removes its pin.

### Water

- Wash always needs water, and the sterilizer does if you switch on **Sterilizer needs water**. A
  station has water when its own square is marked as plumbing.
- **Proved.** In every swap, best counter and move to water, a station that needs water either stays
  where it was or lands on plumbing. (`advice_rules`)
- You may drag one off the plumbing yourself, and the page then warns you. The warning has a button
  for the smallest fix, such as **Move Wash to column 17, row 1**, which is the move to water.
- **Proved.** There's such a move just when a tray has a route, the station lacks its water and
  isn't pinned, and there's a place on the counter with plumbing that it can take. It can't take the
  place of a station that's pinned or needs water. (`water_move`)
- **Proved.** The move is to the nearest such place, by the walk from the station's front to the
  place's front. A tie goes to the place furthest left, and then to the highest. The figures play no
  part, and there's no limit of 12 places. (`water_move`)
- **Proved.** The station goes to that place. Whatever stood there goes to the square that it left,
  and faces as the station did. Nothing else changes, and every chair keeps its routes.
  (`water_move`)
- The button makes the move once, as one step to undo, and the page says which stations were moved.
  There's no button where there's no move, on paper, or while a drag shows a plan that you haven't
  let go of yet.

### Printing

- The printout is in the light colors, even in dark mode.
- For every size of floor, one A4 sheet has the swaps' heading, the verdict, any warning, and the
  layouts side by side, each with its name, drawing and figures. The table may follow on the next
  sheet, and its headings line up with its figures.

### Saving

- The plan is saved in the browser, and **Download** and **Open** carry it to another. A browser
  that's killed can lose its last minute of saves.
- If a tab has missed another's work, it drops your next change, shows the newer plan and says so.

### My previous plan

- When **Start from** or **Open** replaces a plan of your own with a different one, yours is kept in
  the browser, and **Start from** offers it as "My previous plan". Only the latest is kept. Choosing
  it keeps the plan that it replaces in turn.
- An unchanged example or the unchanged empty floor is never kept. A plan is unchanged if it's the
  same floor with the same pins and chairs' numbers. So an empty floor that you've resized is a plan
  of your own, and so is an example with a pin.
- Undo also puts back the previous plan that there was before, or none if there was none. Redo keeps
  the replaced plan again.
- If the browser has room to save just one of the two plans' changes, and a reload would then lose a
  plan, neither change is made, and the page says so. That goes for Undo and Redo too.

## The code

All of it is in `site/src`, where each name below is a `.stet` file.

| Part | Files |
|-|-|
| The plan | `grid`, `piece`, `plan`, `examples` |
| Routes | `floor`, `lane`, `traffic`, `routes`, and `route_rules` for what's claimed of them |
| What's found | `stretch`, `conflicts`, `double_back`, `survey` |
| Putting it in words | `findings`, `warnings`, and `wording` for names and phrases |
| Advice | `swaps` and `water_move`, `advice_rules` for what's claimed of all advice, and `advice` for using it |
| The best counter | `counter`, `arrangement` and `best_counter` have the rules, `kept_routes` a proof, and `search` the state |
| Editing | `arrange` and `gesture` have the rules, `editor` the state, and `controls` the keys and the focus |
| Saving and Undo | `office` |
| Drawing | `shapes`, `journey`, `furniture`, `drawing`, `playback` |
| The page | `app`, `board`, `toolbar`, `plan_menus`, `report`, `itineraries`, `comparison`, `search_bar`, `swap_table`, `single_click`, `notes` |

Most tests are in a `.tests` file beside the code that they test. They share the steps in
`acting.tests` and the plans in `sketch.tests`, and the scripts share `test/support`. Spec functions
and slow models, such as those in `counter_model.tests`, repeat a rule on purpose, so that one slip
can't change both the code and its check.

The page uses Stet's look, icons, menus, toasts, tooltips, shortcuts, file button, undo, data table
and workers. It leaves out extra/zoomable, whose drag pans the picture where a drag here has to move
a piece or draw a partition, and extra/sortable, since pieces go on a floor and not in a list. With
Undo for every change, it needs no dialog to ask "Are you sure?".

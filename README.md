# Clean and Used Instrument Routes

A planner for a small dental office. It traces used trays, clean trays and visitors across the
floor, marks where they meet and where the sterilizing counter doubles back, and tests every swap
of two stations. It runs in the browser with no server. It's written in Stet, whose pages are
experimental, and it has only been tried in Chromium.

    stet run --watch    # serves it at http://127.0.0.1:8080
    stet test           # runs the tests, some of which need Chromium
    stet prove          # proves the claims
    stet release        # writes the site to site/dist

## Using it

- **Drag** a piece, and the routes follow. Drop one station on another to swap them. Select a chair
  to see only its routes, and press **Walk the routes** to watch them.
- **Partition** draws along the grid lines, and **Plumbing** marks the squares that have water.
  Going over either again takes it away.
- Each conflict has a letter on the plan and in the list. Below, the two best swaps stand beside
  your plan, above a table of all six. **Print** puts all of that on paper.
- The plan is saved in the browser. **Download** and **Open** carry it to another.
- With keys, Tab reaches each piece, the arrows move it, R turns it and Delete removes it. M, P and W
  pick a tool, which the arrows aim and Enter uses. Escape lets go, and Ctrl+Z undoes.

## The rules

**Proved,** for every plan. A proof says nothing about a call that panics or never ends.

- Two plans with the same room, pieces, partitions, plumbing and sterilizer switch get the same
  routes, conflicts, double-backs and totals, whatever order they were drawn in. (`survey.stet`,
  `plan.stet`)
- Every tray route leaves a chair, stops at Wash, Pack, Sterilize and Store in that order, and comes
  back to the same chair. It's used up to the sterilizer, and clean after it. (`routes.stet`)
- Each leg of any route is a shortest walk between its ends, and goes through no wall, partition or
  furniture. (`floor.stet`, `plan.stet`, `routes.stet`)
- Of the steps that were tallied, each one that two kinds of traffic take is in exactly one stretch.
  A stretch is joined up, no two stretches share a square, and no square of one is counted again as
  a crossing. (`stretch.stet`, `conflicts.stet`)
- All six swaps are tried, and the suggestions are in order of their scores. In each, a station that
  needs water either stays where it was or lands on plumbing. (`swaps.stet`, `plan.stet`)
- Pieces stay inside the walls and never overlap, no partition runs through one, and there's at most
  one of each station. A saved plan or a file is checked for the same as it's read. (`plan.stet`)

**Only tested.**

- That a chair gets a tray route whenever one can be walked, and a reason when it can't.
- Where people stand to use a piece, and where a visitor stops.
- Tallying the routes into steps and squares, and what counts as a handover. The conflicts of random
  plans are compared with a slow model.
- Doubling back, the scores, and that a swap is ruled out only for water or a missing station.
- That the same floor gets the same swaps in the same order, and the same letters, names, warnings
  and picture. Random floors are redrawn in random orders and compared.
- Which of several equally short walks is taken, all editing, and everything that's drawn or
  worded.

## What the brief left open

- The floor is a grid of 0.6 m squares, from 3.6 by 1.8 m up to 18 by 8.4 m, and nobody walks
  diagonally. A stretch is measured from the middle of its first square to the middle of its last,
  with any branches added.
- A route visits a station by stopping in front of it, and walking past isn't a visit. A tray that
  can't reach a station gets no route, and never one that skips it.
- Only different kinds of traffic conflict. A stretch is one conflict even if all three kinds use
  it, and its entry says how far each pair goes together. A used tray that ends where a clean one
  begins is a handover, and isn't a conflict unless someone else comes through that square.
- The floor can't say which of several equally short walks someone takes, so one rule does. All the
  visitors are traced first, and then the trays. Both go by where each chair's top left square is,
  from left to right, and from top to bottom within a column. Each leg takes the shortest walk that
  best keeps clear of the other kinds of traffic traced before it.
- That rule doesn't look for the fewest conflicts, so another choice of shortest walks could have
  fewer. **A floor's mirror image can get other figures and other advice,** and so can a floor
  that's turned round, since another chair then goes first. Nor can a chair itself be mirrored: its
  headrest is always on the same side. "The narrow floor" has 3.6 m of shared floor, and its mirror
  image has 6.0 m.
- Chairs are numbered in the order that they were placed, and keep their numbers when they're moved.
  The numbers affect no route. Trays' stops are listed by number, and chairs' warnings in the order
  of tracing. Tab goes through the pieces in the order that they were placed.
- A conflict is named after the nearest chair, station, desk or entrance. A tie goes to the one on
  the left, and then to the upper one.
- The counter doubles back at a station that's on no shortest walk between its two neighbors in the
  sequence.
- Washing always needs water, and the sterilizer does if you say so. A station has water when its
  own square is marked. You may drag one off the plumbing yourself, and the page then warns you.
- Swaps are ranked by stations without water, then shared floor plus doubling back, then the number
  of conflicts, and then the distance that trays are carried.

## The code

All of it is in `site/src`.

| | |
|-|-|
| The plan | `grid`, `piece`, `plan`, `examples` |
| Routes | `floor`, `lane`, `traffic`, `routes` |
| What's found | `stretch`, `conflicts`, `double_back`, `survey`, `swaps`, `wording` |
| Editing | `arrange` and `gesture` have the rules, and `office` and `editor` the state |
| Drawing | `shapes`, `journey`, `furniture`, `drawing`, `playback` |
| The page | `app`, `board`, `toolbar`, `plan_menus`, `report`, `itineraries`, `comparison`, `swap_table`, `notes` |

It uses Stet's look, icons, menus, toasts, tooltips, shortcuts, file button, undo and data table.
It leaves out extra/zoomable, whose drag pans the picture where a drag here has to move a piece or
draw a partition, and extra/sortable, since pieces go on a floor and not in a list. With Undo for
every change, it needs no dialog to ask "Are you sure?".

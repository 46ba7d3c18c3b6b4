# Reviews

Nothing in the two reviews below is still open. Their three bugs are fixed, as are Undo's loss of
the previous plan and the sentence on doubling back. The owner left the rest as it is.

## 2027-01-09, at 32299d1

One small bug, in editing. I found no wrong route, figure or advice. Columns and rows count from 1.

**Tried,** on the built page in Chromium:

- 500 random floors with bent and broken counters, partitions and pins, against a model written for
  this review. 154 had a tray's route. Every tray's legs and the doubling back agreed, and so did 129
  moves to water, each undone, and the number of arrangements in 142 searches. 136 best counters
  gave their card's figures when used. The model doesn't count conflicts or rank layouts.
- The water button by double click, double tap, held Enter and from two tabs. Swaps from a sorted
  table. Keys during a drag and after Undo. Stations that share a square. Print and phone views.
- Replacing a plan and getting it back, opening a file twice, files that are cut short or invalid,
  a damaged save, and a browser with no room left.
- 27 chairs on the largest floor. A search of 1,980 arrangements took 10 seconds.

### Bug

**A station is left facing the wall when a worktop is dragged onto it.**

- Input: on the empty floor, put the entrance at column 1, row 5, and a chair facing north at column
  11, row 1. In row 8, facing north, put Wash (on plumbing), Pack, Sterilize and Store in columns 10
  to 13. Add a worktop in column 14 without turning it, so that it faces south. Drag it onto Store.
- Right answer: Store is in column 14, facing north, and the tray is carried 8.4 m. README.md says
  that a station put on a worktop "faces as the worktop did, or else turns to a free side". That's
  what happens when the same two change places by dragging Store onto the worktop.
- What it did: Store is in column 14, facing south into the wall. The tray's route and the swaps
  vanish, and the page warns that "Trays can't reach the storage station". Moving a worktop onto a
  station with the arrow keys does likewise. Undo puts it right.

### For the owner to decide

README.md allows each of these, so they aren't counted as bugs.

1. **Should a look at "My previous plan", and then Undo, be able to lose that plan?** Draw a plan.
   Start from "Two corridors", and switch off "Sterilizer needs water". Choose "My previous plan",
   press Undo, and move a chair or reload. The first plan is gone for good, with no warning, and "My
   previous plan" holds the changed "Two corridors". Going back by the menu keeps both, but it's Undo
   that the page suggests.
2. **Should a floor with no tray's route show dashes too?** In "The narrow floor", select Pack and
   press R. The figures go from 5, 3.6 m and 1.2 m to a perfect 0, 0.0 m and 0.0 m, since visitors
   still have routes. A warning under them does say that trays can't reach Pack.
3. **Should the water warning say why it has no button?** If Wash is dry and pinned, or the only
   plumbing is under a sterilizer that needs it, the warning reads as if the counter had no plumbing.

## 2027-01-09, a second look, at 18d730f

Two small bugs, one in print and one with keys. I found no wrong route, figure or advice. The code
is as it was for the review above, so that one's bug and questions are still open.

**Tried,** on the built page in Chromium, where that review didn't look:

- Conflicts and ranking, on 1,789 random floors with straight, bent and facing counters. 1,126 had a
  tray's route. A model counted the conflicts and their lengths from the drawn lines, on the plan
  and on each card. 4,102 swaps were made outside the page and loaded, to check the table's figures,
  verdicts and order. 235 best counters were checked by loading every allowed arrangement, up to 130
  each. All agreed. The model takes the choice among equal walks, and doubling back, from the page.
- 1,050 random drags, keys, additions and resizes, in 21 runs. Each run was undone step by step,
  redone, reloaded, downloaded and opened again, and nothing was lost.
- Printing to A4 PDFs, on 22 shapes of floor and just after a swap.
- Shortcuts with the focus on a piece, a button, a menu or nothing. A browser that blocks storage.

### Bugs

**1. On a narrow floor that runs down the page, the printed layouts come apart.**

- Input: on the empty floor, set Length to 3.6 m and Width to 8.4 m. In row 1, facing south, put
  Wash (on plumbing), Sterilize, Pack and Store in columns 1 to 4. Put chairs facing east in column
  3, at rows 3, 6 and 9, and the entrance at column 1, row 14. There's no warning. Print on A4.
- Right answer: the three layouts are side by side on one sheet, each with its name, drawing and
  figures, as they are for a floor of 4.8 by 7.2 m. SPEC.md says that the page "prints the best
  layouts side by side", for "one narrow floor", and README.md allows this size.
- What it did: it printed five sheets. The second has only the heading and the verdict. The third
  has the layouts' names over three empty cards. The fourth has three drawings with no names, so
  nothing says which is the dentist's own. The fifth has their figures, also with no names. At 4.2 by
  8.4 m the second sheet is as bare, and the figures are again parted from their names. An extra
  sheet appears once Width is over about 1.6 times Length.

**2. After P or W, the arrows and Enter do nothing unless the floor itself had the focus.**

- Input: in "The narrow floor", Tab to Wash. Press W, Right, Down, Down and Enter.
- Right answer: the arrows show an aim on the floor, and Enter marks plumbing there. README.md says
  "M, P and W pick a tool, which the arrows aim and Enter uses". That's what the same keys do if Tab
  stops at the floor, before the first piece.
- What it did: Plumbing lights up, but nothing has the focus. There's no aim, the arrows scroll the
  page, and Enter marks nothing. P does likewise, and so does either key after a click on a piece or
  on a page that has just opened. Tab and then Shift+Tab gets from the piece back to the floor.

### For the owner to decide

These aren't counted as bugs. I've left out the limits that you settled in earlier tickets.

1. **Should the page say that doubling back is "how far the tray has to be carried back"?** On the
   empty floor, put the entrance at column 1, row 5, and a chair at column 11, row 6. In row 1 put
   Wash (on plumbing) in column 5, Store in 6, Pack in 14 and Sterilize in 15, all facing south. The
   tray goes 5.4 m back along the counter to Store, but doubling back is 0.6 m. That's half of the
   extra walk, as README.md defines it, and the 5.4 m does count as shared floor. It's the sentence
   under "How it's worked out" that could mislead whoever is handed the sheet.
2. **Should every blocked station get a warning at once?** With both Pack and Store facing the wall,
   only Pack is named. README.md's "each fault gets its own warning" can be read as promising both.
3. **Are 200 steps of Undo enough?** Each press of an arrow is one. Remove a chair and press the
   arrows 200 times on another piece, and Undo can't bring the chair back. README.md gives no limit.
4. **Should the released page open from a file?** SPEC.md says "with no server". Opened from disk,
   `site/dist/index.html` shows only "This page doesn't run from a file. Put it on a web server."
   Plain static hosting is enough, but README.md doesn't say that it's needed.

# Reviews

## 2027-01-09, at 32299d1

One small bug, in editing. I found no wrong route, figure or advice. Columns and rows count from 1.

**Tried,** on the built page in Chromium:

- 500 random floors with bent and broken counters, partitions and pins, against a model written for
  this review. 154 had a tray's route. Every tray's legs and the doubling back agreed, and so did 129
  moves to water, each undone, and the number of arrangements in 142 searches. 136 best counters
  gave their card's figures when used. The model doesn't count conflicts or rank layouts.
- The water button by double click, double tap, held Enter and from two tabs. Swaps from a sorted
  table. Keys during a drag and after Undo. Stations that share a square. Print and phone views.
- Replacing a plan and getting it back, opening a file twice, files that are cut short or invalid,
  a damaged save, and a browser with no room left.
- 27 chairs on the largest floor. A search of 1,980 arrangements took 10 seconds.

### Bug

**A station is left facing the wall when a worktop is dragged onto it.**

- Input: on the empty floor, put the entrance at column 1, row 5, and a chair facing north at column
  11, row 1. In row 8, facing north, put Wash (on plumbing), Pack, Sterilize and Store in columns 10
  to 13. Add a worktop in column 14 without turning it, so that it faces south. Drag it onto Store.
- Right answer: Store is in column 14, facing north, and the tray is carried 8.4 m. README.md says
  that a station put on a worktop "faces as the worktop did, or else turns to a free side". That's
  what happens when the same two change places by dragging Store onto the worktop.
- What it did: Store is in column 14, facing south into the wall. The tray's route and the swaps
  vanish, and the page warns that "Trays can't reach the storage station". Moving a worktop onto a
  station with the arrow keys does likewise. Undo puts it right.

### For the owner to decide

README.md allows each of these, so they aren't counted as bugs.

1. **Should a look at "My previous plan", and then Undo, be able to lose that plan?** Draw a plan.
   Start from "Two corridors", and switch off "Sterilizer needs water". Choose "My previous plan",
   press Undo, and move a chair or reload. The first plan is gone for good, with no warning, and "My
   previous plan" holds the changed "Two corridors". Going back by the menu keeps both, but it's Undo
   that the page suggests.
2. **Should a floor with no tray's route show dashes too?** In "The narrow floor", select Pack and
   press R. The figures go from 5, 3.6 m and 1.2 m to a perfect 0, 0.0 m and 0.0 m, since visitors
   still have routes. A warning under them does say that trays can't reach Pack.
3. **Should the water warning say why it has no button?** If Wash is dry and pinned, or the only
   plumbing is under a sterilizer that needs it, the warning reads as if the counter had no plumbing.

// How the figures are worked out. It's printed too, for whoever is handed the plan.
import ./search

pub view Notes() {
  <section class="notes">
    <h2>"How it's worked out"</h2>
    <dl>
      <div>
        <dt>"Routes"</dt>
        <dd>
          "Each tray leaves from behind its chair's headrest, stops at Wash, Pack, Sterilize and Store, and comes back. "
          "Visitors call at reception on the way to a chair. Every walk is a shortest one, over squares of 0.6 m."
        </dd>
      </div>
      <div>
        <dt>"Conflicts"</dt>
        <dd>
          "Two kinds of route on one square are a crossing. Where they go on together, the whole stretch is one conflict, "
          "however many routes join it. A used tray that ends where a clean one begins isn't a conflict."
        </dd>
      </div>
      <div>
        <dt>"Doubling back"</dt>
        <dd>
          "The counter doubles back at a station that isn't on the way from the one before it to the one after. "
          "The length is half of the extra walk, compared with going straight from the station before to the station after. "
          "The total adds the turns together, but is never more than the walk from Pack to Sterilize, so no step counts twice."
        </dd>
      </div>
      <div>
        <dt>"The best swap"</dt>
        <dd>
          "Water comes first. Then the best has the least shared floor and doubling back, added together. "
          "Ties go to fewer conflicts, and then to less carrying."
        </dd>
      </div>
      <div>
        <dt>"The counter"</dt>
        <dd>
          "It's the four stations and each worktop that's joined to one, side by side with no partition between, "
          "directly or through other worktops. Its squares are the places for stations."
        </dd>
      </div>
      <div>
        <dt>"Which way a station faces"</dt>
        <dd>
          "It faces as the piece in its place did, whose front is the thick line. If that side can't be reached on foot "
          "from the front of Wash, it takes the first of north (up), east, south and west that can. "
          "A worktop with no such side isn't a place, but still joins its neighbors."
        </dd>
      </div>
      <div>
        <dt>"The best counter"</dt>
        <dd>
          "Every way to put the stations on four places, with worktops on the rest, is ranked as swaps are, yours included. "
          "Ties go to the fewest stations moved, then to Wash furthest left, then highest, and likewise for Pack, Sterilize and Store. "
          "More than {search.most_places} places are too many to search. Any change to the plan ends the search and removes its result."
        </dd>
      </div>
      <div>
        <dt>"Pins and water"</dt>
        <dd>
          "A pushpin marks a station that's already fitted. No advice moves it, though you can by hand, and its pin goes with it. "
          "A station that needs water stays where it is or lands on plumbing. "
          "The water warning suggests the nearest place on foot that has plumbing and that the station can take, "
          "whatever the figures, and what stood there goes to the square that it left."
        </dd>
      </div>
    </dl>
    <p class="muted">
      "This is a sketching aid. It doesn't check a layout against any building or hygiene code."
    </p>
  </section>
}

// How the figures are worked out. It's printed too, for whoever is handed the plan.
pub view Notes() {
  <section class="notes">
    <h2>"How it's worked out"</h2>
    <dl>
      <div>
        <dt>"Routes"</dt>
        <dd>
          "Each tray leaves from behind its chair's headrest, stops at Wash, Pack, Sterilize and Store, and comes back. "
          "Visitors call at reception on the way to a chair. Every walk is a shortest one, over squares of 0.6 m."
        </dd>
      </div>
      <div>
        <dt>"Conflicts"</dt>
        <dd>
          "Two kinds of route on one square are a crossing. Where they go on together, the whole stretch is one conflict, "
          "however many routes join it. A used tray that ends where a clean one begins isn't a conflict."
        </dd>
      </div>
      <div>
        <dt>"Doubling back"</dt>
        <dd>
          "The counter doubles back at a station that isn't on the way from the one before it to the one after. "
          "The length is how far the tray has to be carried back. "
          "The total adds the turns together, but is never more than the walk from Pack to Sterilize, so no step counts twice."
        </dd>
      </div>
      <div>
        <dt>"The best swap"</dt>
        <dd>
          "Water comes first. Then the best has the least shared floor and doubling back, added together. "
          "Ties go to fewer conflicts, and then to less carrying."
        </dd>
      </div>
    </dl>
    <p class="muted">
      "This is a sketching aid. It doesn't check a layout against any building or hygiene code."
    </p>
  </section>
}

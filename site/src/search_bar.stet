// The button that finds the best counter, and what has come of it.
import icons { Icon }
import ./best_counter { Outcome }
import ./search
import ./single_click { SingleClickButton }

pub view SearchBar() {
  live is_running = search.start.running

  <div class="search-bar">
    <p id="search-status" role="status" class.screen-only={search.outcome is none}>
      match search.stage {
        :idle => {}
        :too_long => "The counter is too long to search. It has more than {search.most_places} places."
        :running => if @is_running { "Searching…" }
        :stopped => "The search was stopped."
        :failed => "The search couldn't start. Reload the page, and try again."
        :finished(_) => if search.outcome is some(found) { {describe(found)} }
      }
    </p>
    if @is_running {
      <label class="progress screen-only">
        <progress
          aria-label="Arrangements tried"
          value={search.tried}
          max={search.total}
        ></progress>
        <span>"{search.tried.with_commas()} of {search.total.with_commas()}"</span>
      </label>
    }
    // It's one button, so that it keeps the focus.
    <SingleClickButton
      class="screen-only"
      on.press={if @is_running { search.stop() } else { search.start() }}
    >
      if @is_running {
        <Icon name={icons.square}/>"Stop the search"
      } else {
        <Icon name={icons.search}/>"Find the best counter"
      }
    </SingleClickButton>
  </div>
}

fn describe(found: Outcome) -> Text {
  allowed = if found.allowed == 1 {
    "1 arrangement was allowed."
  } else {
    "{found.allowed.with_commas()} arrangements were allowed."
  }

  if found.beats_mine() {
    "{allowed} The best is better than yours."
  } else {
    "{allowed} No arrangement is better than yours."
  }
}

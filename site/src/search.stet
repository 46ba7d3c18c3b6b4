// The search for the best counter, which runs in workers so that the page stays usable.
import worker
import ./arrangement { arrangements_of }
import ./best_counter { Heat, Outcome, outcome_of, run_heat }
import ./counter { places_of }
import ./office

pub const most_places = 12

// Short heats keep the progress moving, and a round of 12 shares out evenly over the usual cores.
const heat_size = 20
const heats_in_round = 12

pub type Stage = idle | too_long | running | stopped | failed | finished(Outcome)

type NoWorker {}

pub var stage = Stage.idle
pub var tried = 0
pub var total = 0

// The plans are compared here, so that this never depends on when `end_on_change` runs.
pub live outcome = if @stage is :finished(found) and found.plan == office.current {
  found
} else {
  none
}

pub action start() {
  restart if running

  plan = copy office.current
  if places_of(plan).size > most_places {
    @stage = :too_long
    return
  }

  arrangements = arrangements_of(plan)
  (@stage, @tried, @total) = (:running, 0, arrangements.size)
  var heats = List<Heat>()
  for round in arrangements.chunks(heat_size * heats_in_round).list() {
    heats += await all_of(round.chunks(heat_size).list(), entrants => {
      heat = await worker.run(() => run_heat(plan, entrants)) else fail NoWorker {}
      @tried += entrants.size
      heat
    }) catch NoWorker(_) {
      @stage = :failed
      return
    }
  }

  @stage = :finished(outcome_of(plan, heats))
}

pub fn stop() {
  start.stop()
  @stage = :stopped
}

task end_on_change {
  restart on office.current

  start.stop()
  @stage = :idle
}

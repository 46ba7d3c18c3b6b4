// The plan that's being worked on and the one before it, which are saved in the browser, and the
// history of changes.
import storage
import extra/undo
import widgets/toasts
import ./examples { Example, is_example }
import ./plan { Plan }

// Undo and Redo bring back both plans together.
data Plans { current: Plan, previous: Plan? }

var history = undo.History<Plans>.new(max_steps: 200)

// Undoing past another tab's change would erase it.
live saved = storage.slot(
  "instrument-routes",
  Example.narrow_floor.plan(),
  on.outside_change: @history.clear(),
)

// The last plan of the dentist's own that Start from or Open replaced.
live previous =
  storage.slot<Plan?>("instrument-routes-previous", none, on.outside_change: @history.clear())

live both_plans = Plans { current: @current, previous: @previous.value }

pub live current = @saved.value
pub live is_unreadable = @saved.is_unreadable
pub live has_previous = @previous.value is not none
pub live can_undo = @history.can_undo()
pub live can_redo = @history.can_redo()

// Makes this the plan, as one step that can be undone. A replacement, which is what Start from and
// Open make, keeps a plan of the dentist's own as the previous one. Returns true if the plan has
// changed, and false if it was this one already or the save was refused.
pub fn commit(plan: Plan, is_replacement: Bool = false) -> ignorable Bool {
  if plan == @current { return false }
  kept = if is_replacement { previous_after(plan) } else { copy @previous.value }
  before = copy @both_plans
  if not save(Plans { current: plan, previous: kept }) { return false }
  @history.record(before)
  true
}

fn previous_after(replacement: Plan) -> Plan? {
  kept = read_previous()
  if is_example(@current) or @current.looks_like(replacement) { kept } else { @current }
}

// It's read afresh, in case this tab missed another's save.
pub fn read_previous() -> Plan? {
  @previous.read_again()
  @previous.value
}

// The history only gives up a step's plans by taking that step. So if their save is refused, it's
// moved the other way again, and goes on matching the plan that's shown.
pub fn step_back() {
  var next = copy @both_plans
  if @history.undo(edit next) and not save(next) { @history.redo(edit next) }
}

pub fn step_forward() {
  var next = copy @both_plans
  if @history.redo(edit next) and not save(next) { @history.undo(edit next) }
}

// Every change, Undo and Redo is saved here. It's refused if it would erase another tab's work or
// lose a plan, and then this says why and returns false. A browser that can save nothing keeps
// what it had, so there the change is still made on screen.
fn save(next: Plans) -> Bool {
  shown = copy @both_plans
  changes_previous = next.previous != shown.previous

  // A tab can miss another's saves, as when it's frozen. Reading them shows the newer plan.
  @saved.read_again()
  if changes_previous { @previous.read_again() }
  if @both_plans != shown {
    toasts.show("The plan was changed in another tab. This is the latest, so try again.")
    return false
  }

  if not changes_previous {
    @saved.set(next.current)
    return true
  }

  had_saved_previous = shown.previous is not none and not @previous.has_failed
  loses_a_plan = match write_both(next) {
    :both | :neither => false

    // The plan that was to be kept has been saved nowhere.
    :only_current => next.previous is not none

    // The plan that had been kept has been overwritten, by half of a change.
    :only_previous => had_saved_previous
  }

  if loses_a_plan {
    _ = write_both(shown)
    toasts.show(
      "This browser has no room to keep your plan, so it hasn't been replaced.",
      kind: :error,
    )
  }

  not loses_a_plan
}

// Which of the two plans the browser had room for.
type Written = both | only_current | only_previous | neither

fn write_both(plans: Plans) -> Written {
  @saved.set(plans.current)
  @previous.set(plans.previous)

  // A smaller previous plan may have made room.
  if @saved.has_failed { @saved.set(plans.current) }

  match (@saved.has_failed, @previous.has_failed) {
    (false, false) => :both
    (false, true) => :only_current
    (true, false) => :only_previous
    (true, true) => :neither
  }
}

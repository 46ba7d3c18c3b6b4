// The plan that's being worked on and the one before it, which are saved in the browser, and the
// history of changes.
import storage
import extra/undo
import widgets/toasts
import ./examples { Example, is_example }
import ./plan { Plan }

// Undo and Redo bring back both plans together.
data Plans { current: Plan, previous: Plan? }

var history = undo.History<Plans>.new(max_steps: 200)

// Undoing past another tab's change would erase it.
live saved = storage.slot(
  "instrument-routes",
  Example.narrow_floor.plan(),
  on.outside_change: @history.clear(),
)

// The last plan of the dentist's own that Start from or Open replaced.
live previous =
  storage.slot<Plan?>("instrument-routes-previous", none, on.outside_change: @history.clear())

live both_plans = Plans { current: @current, previous: @previous.value }

pub live current = @saved.value
pub live is_unreadable = @saved.is_unreadable
pub live has_previous = @previous.value is not none
pub live can_undo = @history.can_undo()
pub live can_redo = @history.can_redo()

// Makes this the plan, as one step that can be undone. Returns false if another tab's plan took its
// place first.
pub fn commit(plan: Plan) -> ignorable Bool {
  if plan == @current { return true }
  take_step(Plans { ..@both_plans, current: plan })
}

// Like `commit`, but a plan of the dentist's own is kept as the previous one. Returns true if the
// plan has changed.
pub fn replace_with(plan: Plan) -> Bool {
  if plan == @current { return false }
  is_worth_keeping = not is_example(@current) and not @current.looks_like(plan)
  kept = read_previous()
  take_step(Plans { current: plan, previous: if is_worth_keeping { @current } else { kept } })
}

fn take_step(next: Plans) -> Bool {
  before = copy @both_plans
  if not save(next) { return false }
  @history.record(before)
  true
}

pub fn step_back() {
  var next = copy @both_plans
  if @history.undo(edit next) and not save(next) { @history.redo(edit next) }
}

pub fn step_forward() {
  var next = copy @both_plans
  if @history.redo(edit next) and not save(next) { @history.undo(edit next) }
}

// It's read afresh, in case this tab missed another's save.
pub fn read_previous() -> Plan? {
  @previous.read_again()
  @previous.value
}

// A tab can miss another's saves, as when it's frozen. A change to the plan that it still shows
// would erase that work, so the change is dropped, and the newer plan is shown.
fn save(next: Plans) -> Bool {
  shown = copy @both_plans
  changes_previous = next.previous != shown.previous
  @saved.read_again()
  if changes_previous { @previous.read_again() }
  if @both_plans != shown {
    toasts.show("The plan was changed in another tab. This is the latest, so try again.")
    return false
  }

  if changes_previous { return save_both(next) }
  @saved.set(next.current)
  true
}

// If the browser takes just one of the two, and a reload would then lose a plan, both are put back.
fn save_both(next: Plans) -> Bool {
  before = copy @both_plans
  had_saved_previous = before.previous is not none and not @previous.has_failed
  write(next)
  loses_a_plan = if @saved.has_failed {
    had_saved_previous and not @previous.has_failed
  } else {
    next.previous is not none and @previous.has_failed
  }

  if loses_a_plan {
    write(before)
    toasts.show(
      "This browser has no room to keep your plan, so it hasn't been replaced.",
      kind: :error,
    )
  }

  not loses_a_plan
}

fn write(next: Plans) {
  @saved.set(next.current)
  @previous.set(next.previous)

  // A smaller previous plan may have made room.
  if @saved.has_failed { @saved.set(next.current) }
}

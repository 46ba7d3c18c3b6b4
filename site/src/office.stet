// The plan that's being worked on and the one before it, which are saved in the browser, and the
// history of changes.
import storage
import extra/undo
import widgets/toasts
import ./examples { Example }
import ./plan { Plan }

var history = undo.History<Plan>.new(max_steps: 200)

// Undoing past another tab's change would erase it.
live saved = storage.slot(
  "instrument-routes",
  Example.narrow_floor.plan(),
  on.outside_change: @history.clear(),
)

// The last plan of the dentist's own that Start from or Open replaced. Undo leaves it alone.
live previous = storage.slot<Plan?>("instrument-routes-previous", none)

pub live current = @saved.value
pub live is_unreadable = @saved.is_unreadable
pub live has_previous = @previous.value is not none
pub live can_undo = @history.can_undo()
pub live can_redo = @history.can_redo()

// Makes this the plan, as one step that can be undone. Returns false if another tab's plan took its
// place first.
pub fn commit(plan: Plan) -> ignorable Bool {
  if plan == @current { return true }
  @history.record(@current)
  save(plan)
}

pub fn step_back() {
  var plan = copy @current
  if @history.undo(edit plan) { save(plan) }
}

pub fn step_forward() {
  var plan = copy @current
  if @history.redo(edit plan) { save(plan) }
}

// Keeps a plan that has just been replaced. Returns false if a reload would now lose it, because
// the browser had room for the new plan, but not for both.
pub fn keep_as_previous(take plan: Plan) -> Bool {
  @previous.set(plan)
  not @previous.has_failed or @saved.has_failed
}

// It's read afresh, in case this tab missed another's save.
pub fn read_previous() -> Plan? {
  @previous.read_again()
  @previous.value
}

// A tab can miss another's saves, as when it's frozen. A change to the plan that it still shows
// would erase that work, so the change is dropped, and the newer plan is shown.
fn save(plan: Plan) -> ignorable Bool {
  shown = copy @current
  @saved.read_again()
  if @current != shown {
    toasts.show("The plan was changed in another tab. This is the latest, so try again.")
    return false
  }

  @saved.set(plan)
  true
}

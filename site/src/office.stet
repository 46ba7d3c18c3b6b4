// The plan that's being worked on, which is saved in the browser, and its history.
import storage
import extra/undo
import widgets/toasts
import ./examples { Example }
import ./plan { Plan }

var history = undo.History<Plan>.new(max_steps: 200)

// Undoing past another tab's change would erase it.
live saved = storage.slot(
  "instrument-routes",
  Example.narrow_floor.plan(),
  on.outside_change: @history.clear(),
)

pub live current = @saved.value
pub live is_unreadable = @saved.is_unreadable
pub live can_undo = @history.can_undo()
pub live can_redo = @history.can_redo()

// Makes this the plan, as one step that can be undone.
pub fn commit(plan: Plan) {
  if plan == @current { return }
  @history.record(@current)
  save(plan)
}

pub fn step_back() {
  var plan = copy @current
  if @history.undo(edit plan) { save(plan) }
}

pub fn step_forward() {
  var plan = copy @current
  if @history.redo(edit plan) { save(plan) }
}

// A tab can miss another's saves, as when it's frozen. A change to the plan that it still shows
// would erase that work, so the change is dropped, and the newer plan is shown.
fn save(plan: Plan) {
  shown = copy @current
  @saved.read_again()
  if @current == shown {
    @saved.set(plan)
  } else {
    toasts.show("The plan was changed in another tab. This is the latest, so try again.")
  }
}

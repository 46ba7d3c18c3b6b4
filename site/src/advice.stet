// Using a piece of advice, whether it's a swap, the best counter or the move to water.
import widgets/toasts
import ./editor
import ./plan { Plan }

// Makes the advised plan the dentist's, and announces it unless the save was refused.
pub fn follow(plan: Plan, notice: Str) {
  if editor.adopt(plan) { toasts.show(notice, kind: :success) }
}

// The plan, which is saved in the browser, and all that follows from it.
import storage
import extra/undo
import ./example
import ./rules/deliveries { outcome_of }
import ./rules/moves { Move }
import ./rules/plan { Plan }

pub const plan_key = "plan"

var history = undo.History<Plan>.new(max_steps: 200)

// While something is being dragged, the whole page shows where it is, but nothing is saved.
var preview: Move? = none

live saved = storage.slot(plan_key, example.plan(), on.outside_change: start_afresh())

pub live plan = previewed(@saved.value, @preview)
live outcome = outcome_of(@plan)
pub live outings = @outcome.outings
pub live deliveries = @outcome.deliveries
pub live collections = @outcome.collections

pub live is_dragging = @preview is not none
pub live is_unreadable = @saved.is_unreadable
pub live can_undo = @history.can_undo()
pub live can_redo = @history.can_redo()

fn previewed(take shown: Plan, preview: Move?) -> Plan {
  if preview is some(move) { moves.apply(edit shown, move) }
  shown
}

// Another tab has saved. Undo would erase its work, and what's being dragged may have gone.
fn start_afresh() {
  @history.clear()
  @preview = none
}

fn save(next: Plan) {
  @preview = none
  @saved.set(next)
}

// Saves a change as one step, which Undo takes back.
pub fn change(make_change: fn(edit Plan)) {
  var changed = copy @saved.value
  @history.change(edit changed, make_change)
  save(changed)
}

pub fn show_move(move: Move?) { @preview = move }

pub fn make_move(move: Move) { change(it => moves.apply(edit it, move)) }

pub fn keep_shown_move() {
  if @preview is some(move) { make_move(move) }
}

pub fn go_back() {
  var earlier = copy @saved.value
  if @history.undo(edit earlier) { save(earlier) }
}

pub fn go_forward() {
  var later = copy @saved.value
  if @history.redo(edit later) { save(later) }
}

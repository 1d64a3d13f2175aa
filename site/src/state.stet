// The plan, which is saved in the browser, and all that follows from it.
import browser
import storage
import extra/undo
import ./example
import ./rules/moves { Move }
import ./rules/outcome { outcome_of }
import ./rules/plan { Plan }
import ./rules/river_edits
import ./rules/shallows { Name }

pub const plan_key = "plan"

var history = undo.History<Plan>.new(max_steps: 200)

// A change that the whole page shows, but that isn't saved yet.
pub type Draft = move(Move) | base_name(Name)

// There can be one of each, since a finger can drag a handle while a field keeps the focus.
pub var typed: Draft? = none
var dragged: Draft? = none

live saved = storage.slot(plan_key, example.plan(), on.outside_change: start_afresh())

live as_typed = with_draft(@saved.value, @typed)
pub live plan = with_draft(@as_typed, @dragged)
live outcome = outcome_of(@plan)
pub live outings = @outcome.outings
pub live deliveries = @outcome.deliveries
pub live collections = @outcome.collections

pub live is_dragging = @dragged is not none
pub live is_unreadable = @saved.is_unreadable
live has_typed_change = @typed is not none and @as_typed != @saved.value
pub live can_undo = @history.can_undo() or @has_typed_change
pub live can_redo = @history.can_redo() and not @has_typed_change

fn with_draft(take shown: Plan, draft: Draft?) -> Plan {
  match draft {
    some(:move(move)) => moves.apply(edit shown, move)
    some(:base_name(name)) => river_edits.rename_base(edit shown, name)
    none => {}
  }

  shown
}

// Another tab has saved. Undo would erase its work, and what's being dragged or typed may be gone.
fn start_afresh() {
  @history.clear()
  @dragged = none
  @typed = none
}

fn save(next: Plan) {
  @dragged = none
  @saved.set(next)
}

fn save_step(make_change: fn(edit Plan)) {
  var changed = copy @saved.value
  @history.change(edit changed, make_change)
  save(changed)
}

// Saves a change as one step, which Undo takes back.
pub fn change(make_change: fn(edit Plan)) {
  end_typing()
  save_step(make_change)
}

pub fn show_typed(draft: Draft) { @typed = draft }

pub fn keep_typed() {
  if @has_typed_change { save_step(it => it = with_draft(it, @typed)) }
  @typed = none
}

// Not every tap takes the focus from a field. One that changes the plan saves the entry first,
// and leaves its field, so that any more typing starts from what was saved.
fn end_typing() {
  if @typed is none { return }
  keep_typed()
  if document.active_element is some(field) { field.blur() }
}

pub fn show_move(move: Move?) { @dragged = move.map(it => Draft.move(it)) }

pub fn make_move(move: Move) { change(it => moves.apply(edit it, move)) }

pub fn keep_shown_move() {
  if @dragged is some(:move(move)) { make_move(move) }
}

pub fn go_back() {
  end_typing()
  var earlier = copy @saved.value
  if @history.undo(edit earlier) { save(earlier) }
}

pub fn go_forward() {
  end_typing()
  var later = copy @saved.value
  if @history.redo(edit later) { save(later) }
}

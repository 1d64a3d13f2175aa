// The plan, which is saved in the browser, and all that follows from it.
import browser
import storage
import extra/undo
import ./example
import ./rules/deliveries { outcome_of }
import ./rules/moves { Move }
import ./rules/plan { Plan }
import ./rules/river_edits
import ./rules/shallows { Name }
import ./rules/stop { Hours, StopId }

pub const plan_key = "plan"

var history = undo.History<Plan>.new(max_steps: 200)

// While something is being dragged, the whole page shows where it is, but nothing is saved.
var preview: Move? = none

// What's typed in a field that has no Save button.
pub type Entry = stay(trip: Int, stop: StopId, hours: Hours) | base_name(Name)

// The page follows each key of an entry too, so that leaving its field moves nothing from under the
// next tap.
var typed: Entry? = none

live saved = storage.slot(plan_key, example.plan(), on.outside_change: start_afresh())

live as_typed = entered(@saved.value, @typed)
pub live plan = previewed(@as_typed, @preview)
live outcome = outcome_of(@plan)
pub live outings = @outcome.outings
pub live deliveries = @outcome.deliveries
pub live collections = @outcome.collections

pub live is_dragging = @preview is not none
pub live is_typing = @typed is not none
pub live is_unreadable = @saved.is_unreadable
live has_typed_change = @is_typing and @as_typed != @saved.value
pub live can_undo = @history.can_undo() or @has_typed_change
pub live can_redo = @history.can_redo() and not @has_typed_change

fn previewed(take shown: Plan, preview: Move?) -> Plan {
  if preview is some(move) { moves.apply(edit shown, move) }
  shown
}

fn entered(take shown: Plan, entry: Entry?) -> Plan {
  match entry {
    some(:stay(trip, stop, hours)) => moves.apply(edit shown, :stay(trip, stop, hours))
    some(:base_name(name)) => river_edits.rename_base(edit shown, name)
    none => {}
  }

  shown
}

// Another tab has saved. Undo would erase its work, and what's being dragged or typed may be gone.
fn start_afresh() {
  @history.clear()
  @preview = none
  @typed = none
}

fn save(next: Plan) {
  @preview = none
  @saved.set(next)
}

fn save_step(make_change: fn(edit Plan)) {
  var changed = copy @saved.value
  @history.change(edit changed, make_change)
  save(changed)
}

// Saves a change as one step, which Undo takes back.
pub fn change(make_change: fn(edit Plan)) {
  end_typing()
  save_step(make_change)
}

pub fn show_typed(entry: Entry) { @typed = entry }

pub fn keep_typed() {
  if @has_typed_change { save_step(it => it = entered(it, @typed)) }
  @typed = none
}

// A field that's taken off the page with the focus hears no blur, but a task of its view is
// stopped.
pub fn keep_typed_when_stopped() {
  on_exit(() => keep_typed())
  loop { await sleep(1h) }
}

// Not every tap takes the focus from a field. One that changes the plan saves the entry first,
// and leaves its field, so that any more typing starts from what was saved.
fn end_typing() {
  if @typed is none { return }
  keep_typed()
  if document.active_element is some(field) { field.blur() }
}

pub fn show_move(move: Move?) { @preview = move }

pub fn make_move(move: Move) { change(it => moves.apply(edit it, move)) }

pub fn keep_shown_move() {
  if @preview is some(move) { make_move(move) }
}

pub fn go_back() {
  end_typing()
  var earlier = copy @saved.value
  if @history.undo(edit earlier) { save(earlier) }
}

pub fn go_forward() {
  end_typing()
  var later = copy @saved.value
  if @history.redo(edit later) { save(later) }
}

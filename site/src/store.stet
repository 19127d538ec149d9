// The plan that's open, which is saved in the browser at every change.
import storage
import extra/undo
import ./example
import ./family { Family, stock }
import ./kit { Kit }
import ./old_tick_slot
import ./old_ticks
import ./plan { Plan }
import ./rack
import ./worksheet

var history = undo.History<Plan>.new(max_steps: 200)

// Undo would otherwise erase what another tab has done.
live saved = storage.slot("plan", example.example_plan(), on.outside_change: @history.clear())

var selected_id: Int? = none

pub live plan = old_ticks.adopt(@saved.value, old_tick_slot.ticks)
pub live steps = worksheet.steps_for(@plan)
pub live is_unreadable = @saved.is_unreadable
pub live can_undo = @history.can_undo()
pub live can_redo = @history.can_redo()

// The position of the selected tube. It's the stock if that tube has gone.
pub live selected = @plan.family.position_of(@selected_id else 0) else stock

pub fn select(id: Int) { @selected_id = id }

// On a narrow screen the tube's panel is below the outline, and may be out of sight.
pub fn select_and_reveal(id: Int) {
  select(id)
  if Window.matches_media("(width < 62rem)") { Window.scroll_into_view("inspector") }
}

fn go_to(next: Plan) {
  if next != @saved.value { @saved.set(next) }
  old_tick_slot.empty_if_done(next, not @saved.has_failed)
}

// Changes the plan, as one step that can be undone.
pub fn commit(next: Plan) {
  if next == @plan { return }
  @history.record(@plan)
  go_to(next)
}

// Starts on a plan with nothing made or taken, as one step that can be undone.
pub fn start_without_ticks(next: Plan) {
  @history.record(@plan)
  go_to(rack.cleared(next))
}

pub fn commit_family(family: Family) { commit(Plan { ..@plan, family }) }

pub fn change_kit(change: fn(edit Kit)) {
  var next = copy @plan
  change(edit next.kit)
  commit(next)
}

pub fn undo_change() {
  var earlier = copy @plan
  if @history.undo(edit earlier) { go_to(earlier) }
}

pub fn redo_change() {
  var later = copy @plan
  if @history.redo(edit later) { go_to(later) }
}

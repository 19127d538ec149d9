// The plan that's open, which is saved in the browser at every change.
import storage
import extra/undo
import ./example
import ./family { Family, stock }
import ./kit { Kit }
import ./plan { Plan }
import ./progress
import ./ticks
import ./worksheet

// What Undo goes back to. Ids are used again, so a tube's tick has to come back with the tube.
data Version { plan: Plan, batch: Int, made: List<Text> = [] }

var history = undo.History<Version>.new(max_steps: 200)

// A batch is one set of real tubes. Another starts when the plan is replaced or its ticks cleared.
var batch = 0

// Undo would otherwise erase what another tab has done.
live saved = storage.slot("plan", example.example_plan(), on.outside_change: @history.clear())

var selected_id: Int? = none

pub live plan = @saved.value
pub live steps = worksheet.steps_for(@plan)
pub live is_unreadable = @saved.is_unreadable
pub live can_undo = @history.can_undo()
pub live can_redo = @history.can_redo()

// The position of the selected tube. It's the stock if that tube has gone.
pub live selected = @plan.family.position_of(@selected_id else 0) else stock

pub fn select(id: Int) { @selected_id = id }

// On a narrow screen the tube's panel is below the outline, and may be out of sight.
pub fn select_and_reveal(id: Int) {
  select(id)
  if Window.matches_media("(width < 62rem)") { Window.scroll_into_view("inspector") }
}

fn current() -> Version {
  Version { plan: @plan, batch: @batch, made: progress.all_ticks }
}

fn go_to(next: Version) {
  progress.set_all(ticks_at(next))
  @batch = next.batch
  if next.plan != @plan { @saved.set(next.plan) }
}

// A tube that stays keeps its tick, since Undo can't unmix it. Any other has the one in `next`.
fn ticks_at(next: Version) -> List<Text> {
  if next.batch != @batch { return next.made }

  var made = copy progress.all_ticks
  for tube in next.plan.family.tubes {
    if @plan.family.position_of(tube.id) is none { ticks.restore(edit made, tube.id, next.made) }
  }

  made
}

// Changes the plan, as one step that can be undone.
pub fn commit(next: Plan) {
  if next == @plan { return }
  @history.record(current())
  go_to(Version { plan: next, batch: @batch })
}

// Starts on a plan with none of its tubes made, as one step that can be undone.
pub fn start_batch(next: Plan) {
  @history.record(current())
  go_to(Version { plan: next, batch: @batch + 1 })
}

pub fn commit_family(family: Family) { commit(Plan { ..@plan, family }) }

pub fn change_kit(change: fn(edit Kit)) {
  var next = copy @plan
  change(edit next.kit)
  commit(next)
}

pub fn undo_change() {
  var earlier = current()
  if @history.undo(edit earlier) { go_to(earlier) }
}

pub fn redo_change() {
  var later = current()
  if @history.redo(edit later) { go_to(later) }
}

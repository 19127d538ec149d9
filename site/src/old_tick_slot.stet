// The storage slot in which an earlier version of the page kept its ticks. Today's are in the plan,
// so this is only ever read and emptied.
import json { Json }
import storage
import ./plan { Plan }
import ./rack

data Ticks { made: List<Text> = [] }
Ticks is Json

live saved = storage.slot("made", Ticks {})

pub live ticks = @saved.value.made

// This follows every change, since by then the plan has taken the old ticks over.
pub fn empty_if_done(changed: Plan, is_saved: Bool) {
  if @ticks.is_empty() { return }

  // If the plan couldn't be saved, a reload will need them again. But they go even then if it has
  // nothing made or taken, as after Clear ticks, or `old_ticks.adopt` would put them straight back.
  if is_saved or rack.is_clear(changed.family) { @saved.set(Ticks {}) }
}

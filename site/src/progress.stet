// Which steps have been ticked off at the bench. Undo leaves these alone, since it can't unmix a
// tube.
import json { Json }
import storage
import ./family { Family, stock }
import ./store
import ./ticks
import ./worksheet { Step }

data Ticks { made: List<Text> = [] }
Ticks is Json

live saved = storage.slot("made", Ticks {})

live all_ticks = @saved.value.made.map(
  tick => ticks.up_to_date(tick, store.plan.family.tubes[stock].concentration)
)

fn tick_for(step: Step) -> Text { ticks.tick_in(store.steps, step) }

pub fn is_made(at: Size) -> Bool {
  store.steps.get(at) is some(step) and @all_ticks.has(tick_for(step))
}

pub live made_count = store.steps.count(step => @all_ticks.has(tick_for(step)))

pub fn set_made(at: Size, made: Bool) {
  step = store.steps.get(at) else return
  tick = tick_for(step)
  @saved.change(it => {
    ticks.forget(edit it.made, step.tube.id)
    if made { it.made.push(copy tick) }
  })
}

// A removed tube's tick is kept, in case of Undo. But its id is used again, and the tube that gets
// it hasn't been made.
pub fn forget_for_new_tubes(before: Family, after: Family) {
  var made = copy @all_ticks
  for tube in after.tubes {
    if before.position_of(tube.id) is none { ticks.forget(edit made, tube.id) }
  }

  if made != @saved.value.made { @saved.set(Ticks { made }) }
}

pub fn clear() { @saved.set(Ticks {}) }

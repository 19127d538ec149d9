// Which steps have been ticked off at the bench.
import json { Json }
import storage
import ./family { stock }
import ./store
import ./ticks
import ./worksheet { Step }

data Ticks { made: List<Text> = [] }
Ticks is Json

live saved = storage.slot("made", Ticks {})

pub live all_ticks = @saved.value.made.map(
  tick => ticks.up_to_date(tick, store.plan.family.tubes[stock].concentration)
)

fn tick_for(step: Step) -> Text { ticks.tick_in(store.steps, step) }

pub fn is_made(at: Size) -> Bool {
  store.steps.get(at) is some(step) and @all_ticks.has(tick_for(step))
}

pub live made_count = store.steps.count(step => @all_ticks.has(tick_for(step)))

pub fn set_made(at: Size, made: Bool) {
  step = store.steps.get(at) else return
  tick = tick_for(step)
  @saved.change(it => {
    ticks.forget(edit it.made, step.tube.id)
    if made { it.made.push(copy tick) }
  })
}

pub fn set_all(made: List<Text>) {
  if made != @saved.value.made { @saved.set(Ticks { made }) }
}

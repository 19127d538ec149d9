// Which steps have been ticked off at the bench. Undo leaves these alone, since it can't unmix a
// tube.
import json { Json }
import storage
import ./store
import ./worksheet { Step }

data Ticks { made: List<Text> = [] }
Ticks is Json

live ticks = storage.slot("made", Ticks {})

// A tick is for what was mixed, so it no longer counts once the plan asks for something else.
fn tick_for(step: Step) -> Text {
  mix = step.recipe.mix
  "{step.tube.id} {step.tube.concentration} {store.steps[step.source].tube.id} {mix.transfer} {mix.diluent}"
}

pub fn is_made(at: Size) -> Bool {
  store.steps.get(at) is some(step) and @ticks.value.made.has(tick_for(step))
}

pub live made_count = store.steps.count(step => @ticks.value.made.has(tick_for(step)))

pub fn set_made(at: Size, made: Bool) {
  step = store.steps.get(at) else return
  (tick, same_tube) = (tick_for(step), "{step.tube.id} ")
  @ticks.change(it => {
    it.made.retain(other => not other.starts_with(same_tube))
    if made { it.made.push(copy tick) }
  })
}

pub fn clear() { @ticks.set(Ticks {}) }

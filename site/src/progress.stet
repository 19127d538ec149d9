// Ticks off steps at the bench.
import json { Json }
import storage
import ./attempts { attempt }
import ./rack
import ./store

// An earlier version of the page kept its ticks apart from the plan.
data Ticks { made: List<Text> = [] }
Ticks is Json

live saved = storage.slot("made", Ticks {})

pub live old_ticks = @saved.value.made

pub fn drop_old_ticks() {
  if not @old_ticks.is_empty() { @saved.set(Ticks {}) }
}

pub live made_count = store.plan.family.tubes.count(tube => tube.made is not none)

pub fn set_made(at: Size, made: Bool) {
  attempt(
    () => store.commit_family(
      if made { rack.tick(store.plan, at) } else { rack.untick(store.plan.family, at) }
    )
  )
}

pub fn make_again(at: Size) {
  attempt(() => store.commit_family(rack.make_again(store.plan.family, at)))
}

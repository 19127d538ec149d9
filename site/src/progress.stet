// Ticks off steps at the bench.
import ./attempts { attempt }
import ./rack
import ./store

pub live made_count = store.plan.family.tubes.count(tube => tube.made is not none)

pub fn set_made(at: Size, made: Bool) {
  attempt(
    () => store.commit_family(
      if made { rack.tick(store.plan, at) } else { rack.untick(store.plan.family, at) }
    )
  )
}

pub fn make_again(at: Size) {
  attempt(() => store.commit_family(rack.make_again(store.plan.family, at)))
}

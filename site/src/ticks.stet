// What a tick on the bench list stands for.
import ./family { TubeId }
import ./worksheet { Step }

// The tick for one of a plan's steps.
pub fn tick_in(steps: [Step], step: Step) -> Text { tick_for(step, steps[step.source].tube.id) }

// A tick is for what was mixed, so it no longer counts once the plan asks for something else.
pub fn tick_for(step: Step, parent: TubeId) -> Text {
  mix = step.recipe.mix
  "{step.tube.id} {step.tube.concentration} {parent} {mix.transfer} {mix.diluent}"
}

// Two steps share a tick if they make the same tube at the same strength, from the same parent and
// with the same volumes, and only then.
pub proof fn is_for_one_mix(one: Step, parent: TubeId, other: Step, other_parent: TubeId) {
  claim (tick_for(one, parent) == tick_for(other, other_parent))
    == (one.tube.id == other.tube.id
      and one.tube.concentration == other.tube.concentration
      and parent == other_parent
      and one.recipe.mix == other.recipe.mix)

  (mix, other_mix) = (one.recipe.mix, other.recipe.mix)
  (last, other_last) = (signed_decimal(mix.diluent), signed_decimal(other_mix.diluent))
  (volumes, other_volumes) = (led_by(mix.transfer, last), led_by(other_mix.transfer, other_last))
  (route, other_route) = (led_by(parent, volumes), led_by(other_parent, other_volumes))
  (work, other_work) =
    (led_by(one.tube.concentration, route), led_by(other.tube.concentration, other_route))
  prove tick_for(one, parent) == led_by(one.tube.id, work)
  prove tick_for(other, other_parent) == led_by(other.tube.id, other_work)

  // The numbers match one at a time, from the left.
  splits_one_way(one.tube.id, work, other.tube.id, other_work)
  splits_one_way(one.tube.concentration, route, other.tube.concentration, other_route)
  splits_one_way(parent, volumes, other_parent, other_volumes)
  splits_one_way(mix.transfer, last, other_mix.transfer, other_last)
}

// Drops a tube's tick, whatever was mixed in it, and leaves every other tube's alone.
pub fn forget(edit made: List<Text>, id: TubeId) {
  claim every step: Step {
    every parent: TubeId {
      made.has(tick_for(step, parent))
        == (step.tube.id != id and (old made).has(tick_for(step, parent)))
    }
  }

  prove every step: Step {
    every parent: TubeId {
      tick_for(step, parent).starts_with("{id} ") == (step.tube.id == id)
    }
  } by {
    starts_with_its_id(step, parent, id)
  }

  made.retain(tick => not tick.starts_with("{id} "))
}

spec fn led_by(number: Int, rest: [u8]) -> [u8] { signed_decimal(number) + " " + rest }

// A number has no space in it, so the first space is where it ends.
proof fn splits_one_way(number: Int, rest: [u8], other: Int, other_rest: [u8]) {
  claim (led_by(number, rest) == led_by(other, other_rest))
    == (number == other and rest == other_rest)
}

proof fn starts_with_its_id(step: Step, parent: TubeId, id: TubeId) {
  claim tick_for(step, parent).starts_with("{id} ") == (step.tube.id == id)

  tick = tick_for(step, parent).bytes
  prove tick.starts_with("{step.tube.id} ")
}

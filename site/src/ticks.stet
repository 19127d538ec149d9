// What a tick on the bench list stands for.
import ./family { TubeId, stock }
import ./units { Concentration }
import ./worksheet { Step }

// Where a tube's dye came from. Every tube is as strong as the stock makes it, however far down.
data Origin { parent: TubeId, stock_strength: Concentration }

// The tick for one of a plan's steps.
pub fn tick_in(steps: [Step], step: Step) -> Text {
  tick_for(step, Origin {
    parent: steps[step.source].tube.id,
    stock_strength: steps[stock].tube.concentration,
  })
}

// A tick is for what was mixed, so it no longer counts once the plan asks for something else.
fn tick_for(step: Step, origin: Origin) -> Text {
  (tube, mix) = (step.tube, step.recipe.mix)
  "{tube.id} {tube.concentration} {origin.parent} {mix.transfer} {mix.diluent} {origin.stock_strength}"
}

// An earlier version of the page saved ticks without the stock's strength.
pub fn up_to_date(tick: Str, stock_strength: Concentration) -> Text {
  if tick.split(' ').list().size == 5 { "{tick} {stock_strength}" } else { tick }
}

// Two steps share a tick if they make the same tube at the same strength, from the same parent and
// a stock that's as strong, and with the same volumes, and only then.
pub proof fn is_for_one_mix(steps: [Step], one: Step, other_steps: [Step], other: Step) {
  require one.source < steps.size and other.source < other_steps.size
  claim (tick_in(steps, one) == tick_in(other_steps, other))
    == (one.tube.id == other.tube.id
      and one.tube.concentration == other.tube.concentration
      and steps[one.source].tube.id == other_steps[other.source].tube.id
      and steps[stock].tube.concentration == other_steps[stock].tube.concentration
      and one.recipe.mix == other.recipe.mix)

  (mix, other_mix) = (one.recipe.mix, other.recipe.mix)
  (parent, other_parent) = (steps[one.source].tube.id, other_steps[other.source].tube.id)
  last = signed_decimal(steps[stock].tube.concentration)
  other_last = signed_decimal(other_steps[stock].tube.concentration)
  (rest, other_rest) = (led_by(mix.diluent, last), led_by(other_mix.diluent, other_last))
  (volumes, other_volumes) = (led_by(mix.transfer, rest), led_by(other_mix.transfer, other_rest))
  (route, other_route) = (led_by(parent, volumes), led_by(other_parent, other_volumes))
  (work, other_work) =
    (led_by(one.tube.concentration, route), led_by(other.tube.concentration, other_route))
  prove tick_in(steps, one) == led_by(one.tube.id, work)
  prove tick_in(other_steps, other) == led_by(other.tube.id, other_work)

  // The numbers match one at a time, from the left.
  splits_one_way(one.tube.id, work, other.tube.id, other_work)
  splits_one_way(one.tube.concentration, route, other.tube.concentration, other_route)
  splits_one_way(parent, volumes, other_parent, other_volumes)
  splits_one_way(mix.transfer, rest, other_mix.transfer, other_rest)
  splits_one_way(mix.diluent, last, other_mix.diluent, other_last)
}

// Drops a tube's tick, whatever was mixed in it, and leaves every other tube's alone.
pub fn forget(edit made: List<Text>, id: TubeId) {
  claim every step: Step {
    every origin: Origin {
      made.has(tick_for(step, origin))
        == (step.tube.id != id and (old made).has(tick_for(step, origin)))
    }
  }

  prove every step: Step {
    every origin: Origin {
      tick_for(step, origin).starts_with("{id} ") == (step.tube.id == id)
    }
  } by {
    starts_with_its_id(step, origin, id)
  }

  made.retain(tick => not tick.starts_with("{id} "))
}

// Gives a tube the tick that it has in `kept`, or none, and leaves every other tube's alone.
pub fn restore(edit made: List<Text>, id: TubeId, kept: [Text]) {
  claim every step: Step {
    every origin: Origin {
      tick = tick_for(step, origin)
      made.has(tick) == if step.tube.id == id { kept.has(tick) } else { (old made).has(tick) }
    }
  }

  prove every step: Step {
    every origin: Origin {
      tick_for(step, origin).starts_with("{id} ") == (step.tube.id == id)
    }
  } by {
    starts_with_its_id(step, origin, id)
  }

  forget(edit made, id)
  made.append(kept.filter(tick => tick.starts_with("{id} ")))
}

spec fn led_by(number: Int, rest: [u8]) -> [u8] { signed_decimal(number) + " " + rest }

// A number has no space in it, so the first space is where it ends.
proof fn splits_one_way(number: Int, rest: [u8], other: Int, other_rest: [u8]) {
  claim (led_by(number, rest) == led_by(other, other_rest))
    == (number == other and rest == other_rest)
}

proof fn starts_with_its_id(step: Step, origin: Origin, id: TubeId) {
  claim tick_for(step, origin).starts_with("{id} ") == (step.tube.id == id)

  tick = tick_for(step, origin).bytes
  prove tick.starts_with("{step.tube.id} ")
}

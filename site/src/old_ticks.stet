// Takes over the ticks that an earlier version of the page saved, each as a line of numbers.
// None of this is how a tube is ticked today, which is in rack.stet and made.stet.
import ./family { Family, TubeId, stock }
import ./made { Made }
import ./plan { Plan }
import ./rack
import ./units { Concentration }
import ./worksheet { Step }

// Marks as made each tube that the earlier page would show as ticked. That page let a tube be
// ticked when its parent wasn't, and such a tube can't have come from the parent that's still to be
// made.
pub fn adopt(plan: Plan, saved: [Text]) -> Plan {
  if saved.is_empty() or not rack.is_clear(plan.family) { return plan }

  steps = worksheet.steps_for(plan)
  ticked = saved.map(tick => up_to_date(tick, steps[stock].tube.concentration))
  var tubes = plan.family.tubes
  for at in 1..steps.size {
    if not ticked.has(old_tick_in(steps, steps[at])) { continue }

    var record = Made(plan, at)
    record.is_from_old_parent =
      steps[at].parent_at != stock and tubes[steps[at].parent_at].made is none
    tubes[at].made = record
  }

  Plan { ..plan, family: Family.of(tubes) catch _ { panic("each record is of this outline") } }
}

// Where a tube's dye came from. Every tube is as strong as the stock makes it, however far down.
data Origin { parent: TubeId, stock_strength: Concentration }

// The line that the earlier page would have saved on ticking one of a plan's steps.
fn old_tick_in(steps: [Step], step: Step) -> Text {
  old_tick_for(step, Origin {
    parent: steps[step.parent_at].tube.id,
    stock_strength: steps[stock].tube.concentration,
  })
}

// That page wrote down what was mixed, and only showed the tick while the plan still asked for it.
fn old_tick_for(step: Step, origin: Origin) -> Text {
  (tube, mix) = (step.tube, step.recipe.mix)
  "{tube.id} {tube.concentration} {origin.parent} {mix.transfer} {mix.diluent} {origin.stock_strength}"
}

// The first versions saved ticks without the stock's strength.
fn up_to_date(tick: Str, stock_strength: Concentration) -> Text {
  if tick.split(' ').list().size == 5 { "{tick} {stock_strength}" } else { tick }
}

// Two steps share an old tick if they make the same tube at the same strength, from the same parent
// and a stock that's as strong, and with the same volumes, and only then.
pub proof fn is_for_one_mix(steps: [Step], one: Step, other_steps: [Step], other: Step) {
  require one.parent_at < steps.size and other.parent_at < other_steps.size
  claim (old_tick_in(steps, one) == old_tick_in(other_steps, other))
    == (one.tube.id == other.tube.id
      and one.tube.concentration == other.tube.concentration
      and steps[one.parent_at].tube.id == other_steps[other.parent_at].tube.id
      and steps[stock].tube.concentration == other_steps[stock].tube.concentration
      and one.recipe.mix == other.recipe.mix)

  (mix, other_mix) = (one.recipe.mix, other.recipe.mix)
  (parent, other_parent) = (steps[one.parent_at].tube.id, other_steps[other.parent_at].tube.id)
  last = signed_decimal(steps[stock].tube.concentration)
  other_last = signed_decimal(other_steps[stock].tube.concentration)
  (rest, other_rest) = (led_by(mix.diluent, last), led_by(other_mix.diluent, other_last))
  (volumes, other_volumes) = (led_by(mix.transfer, rest), led_by(other_mix.transfer, other_rest))
  (route, other_route) = (led_by(parent, volumes), led_by(other_parent, other_volumes))
  (work, other_work) =
    (led_by(one.tube.concentration, route), led_by(other.tube.concentration, other_route))
  prove old_tick_in(steps, one) == led_by(one.tube.id, work)
  prove old_tick_in(other_steps, other) == led_by(other.tube.id, other_work)

  // The numbers match one at a time, from the left.
  splits_one_way(one.tube.id, work, other.tube.id, other_work)
  splits_one_way(one.tube.concentration, route, other.tube.concentration, other_route)
  splits_one_way(parent, volumes, other_parent, other_volumes)
  splits_one_way(mix.transfer, rest, other_mix.transfer, other_rest)
  splits_one_way(mix.diluent, last, other_mix.diluent, other_last)
}

spec fn led_by(number: Int, rest: [u8]) -> [u8] { signed_decimal(number) + " " + rest }

// A number has no space in it, so the first space is where it ends.
proof fn splits_one_way(number: Int, rest: [u8], other: Int, other_rest: [u8]) {
  claim (led_by(number, rest) == led_by(other, other_rest))
    == (number == other and rest == other_rest)
}

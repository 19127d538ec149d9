// What a suggestion may never do to a plan.
import ./family { stock }
import ./units { Volume }
import ./worksheet { Step }

// Every tube is still there and is no worse, and any new one can be made.
pub spec fn is_harmless(before: [Step], after: [Step]) -> Bool {
  (every was in before {
    any now in after { is_no_worse(now, was) }
  })
    and every now in after {
      is_sound_intermediate(now) or any was in before { is_no_worse(now, was) }
    }
}

// The experiment gets what it did, and the tube has no new flag. One whose error was unknown is no
// worse for turning out to be imprecise.
spec fn is_no_worse(now: Step, was: Step) -> Bool {
  now.tube.id == was.tube.id
    and now.tube.name == was.tube.name
    and now.tube.concentration == was.tube.concentration
    and now.tube.own_use == was.tube.own_use
    and now.tube.remainder == was.tube.remainder
    and now.tube.at_least >= was.tube.at_least
    and spares_what_is_made(now, was)
    and (now.accuracy is not none or was.accuracy is none)
    and every flag in now.flags {
      was.flags.has(flag) or (flag == :imprecise and was.accuracy is none)
    }
}

// A ticked tube is neither changed nor made again. Its need is no more than it holds, or else no
// more than it was.
spec fn spares_what_is_made(now: Step, was: Step) -> Bool {
  record = was.tube.made else return now.tube.made is none
  (now.tube.made is some(kept) and kept.label == record.label)
    and now.recipe.mix == was.recipe.mix
    and now.recipe.vessel == was.recipe.vessel
    and need_of(now) <= max(was.recipe.mix.transfer + was.recipe.mix.diluent, need_of(was))
}

spec fn need_of(step: Step) -> Int {
  step.tube.own_use + step.recipe.remainder + step.recipe.for_children
}

spec fn is_sound_intermediate(step: Step) -> Bool {
  step.tube.own_use == 0
    and step.accuracy is not none
    and every flag in step.flags { flag == :imprecise }
}

// The stock's need is no more than what's on hand, or else no more than it was.
pub spec fn respects_stock(before: [Step], after: [Step], on_hand: Volume?) -> Bool {
  limit = on_hand else return true
  after[stock].recipe.make <= max(limit, before[stock].recipe.make)
}

// Harm can't build up over several changes that each do none.
pub proof fn stays_harmless(first: [Step], middle: [Step], last: [Step]) {
  require is_harmless(first, middle) and is_harmless(middle, last)
  claim is_harmless(first, last)
}

pub fn does_harm(before: [Step], after: [Step]) -> Bool {
  claim result or is_harmless(before, after)
  claim if after.all_distinct(step => step.tube.id) and is_harmless(before, after) { not result }

  var positions = Map<Int, Size>()
  for i, step in after {
    invariant every k in 0..i { positions.has(after[k].tube.id) }
    invariant every id, at in positions { at < after.size and after[at].tube.id == id }

    positions[step.tube.id] = i
  }

  var is_old = List.filled(after.size, false)
  for i, was in before {
    invariant every k in 0..i { positions.get(before[k].tube.id) is some(at) and is_old[at] }
    invariant every k in 0..i {
      any now in after { is_no_worse(now, before[k]) }
    }

    invariant every k, now in after {
      not is_old[k] or any kept in before { is_no_worse(now, kept) }
    }

    at = positions.get(was.tube.id) else return true
    if is_worse(after[at], was) { return true }
    is_old[at] = true
  }

  for at, step in after {
    if not is_old[at] and not is_fit_to_add(step) { return true }
  }

  false
}

// A stock that's already short can't get a new flag, so `does_harm` wouldn't see this.
pub fn makes_stock_shorter(before: [Step], after: [Step]) -> Bool {
  after[stock].flags.has(:stock_short) and after[stock].recipe.make > before[stock].recipe.make
}

fn is_worse(step: Step, was: Step) -> Bool {
  claim result == not is_no_worse(step, was)

  (tube, earlier) = (step.tube, was.tube)
  if tube.at_least < earlier.at_least { return true }
  if (tube.id, tube.name[..], tube.concentration, tube.own_use, tube.remainder)
      != (earlier.id, earlier.name[..], earlier.concentration, earlier.own_use, earlier.remainder) {
    return true
  }

  if disturbs_what_is_made(step, was) { return true }
  if was.accuracy is none {
    return step.flags.any(it => it != :imprecise and not was.flags.has(it))
  }

  step.accuracy is none or step.flags.any(flag => not was.flags.has(flag))
}

// A tube that already runs short can't get a new flag, so its spare is compared too.
fn disturbs_what_is_made(step: Step, was: Step) -> Bool {
  record = was.tube.made else return step.tube.made is not none
  step.tube.made?.label != record.label
    or step.recipe.mix != was.recipe.mix
    or step.recipe.vessel != was.recipe.vessel
    or step.spare() < min(was.spare(), 0)
}

fn is_fit_to_add(step: Step) -> Bool {
  step.tube.own_use == 0
    and step.accuracy is not none
    and step.flags.all(flag => flag == :imprecise)
}

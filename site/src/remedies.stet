// Tries each proposed change on the whole plan, and offers only those that help and do no harm.
import ./family { Family, stock }
import ./harm { makes_stock_shorter, does_harm, is_harmless, respects_stock }
import ./plan { Plan }
import ./proposals { Change }
import ./worksheet { Step }

// `family` is the outline after the change, and `outcome` is the flagged tube's step in it.
pub data Remedy { change: Change, family: Family, outcome: Step }

// Once it's taken, the plan is no worse anywhere, and the tube at `at` is better, just as promised.
spec fn is_sound(remedy: Remedy, plan: Plan, steps: [Step], at: Size) -> Bool {
  after = worksheet.steps_for(Plan { ..plan, family: remedy.family })
  is_harmless(steps, after)
    and at < steps.size
    and respects_stock(steps, after, plan.stock_on_hand)
    and remedy.outcome.tube.id == steps[at].tube.id
    and remedy.outcome.severity() < steps[at].severity()
    and any step in after { identical(step, remedy.outcome) }
}

// The best remedy of each kind. Those that cure the most come first, and then the least work.
pub fn remedies_for(plan: Plan, steps: [Step], at: Size) -> List<Remedy> {
  claim every remedy in result { is_sound(remedy, plan, steps, at) }
  claim if at < steps.size and steps[at].tube.made is not none { result.is_empty() }

  if not may_be_helped(steps, at) { return [] }

  [better_parent(plan, steps, at), larger_volume(plan, steps, at), extra_tubes(plan, steps, at)]
    .filter_map(found => found)
    .sorted_by(remedy => remedy.outcome.severity())
}

// The stock and a ticked tube are already made.
fn may_be_helped(steps: [Step], at: Size) -> Bool {
  at != stock and steps[at].tube.made is none and not steps[at].flags.is_empty()
}

fn better_parent(plan: Plan, steps: [Step], at: Size) -> Remedy? {
  claim if result is some(remedy) { is_sound(remedy, plan, steps, at) }

  better_parents(plan, steps, at).min_by(it => it.outcome.rank())
}

pub fn better_parents(plan: Plan, steps: [Step], at: Size) -> List<Remedy> {
  claim every remedy in result { is_sound(remedy, plan, steps, at) }

  helpful(proposals.new_parents(plan, steps, at), plan, steps, at)
}

fn larger_volume(plan: Plan, steps: [Step], at: Size) -> Remedy? {
  claim if result is some(remedy) { is_sound(remedy, plan, steps, at) }

  helpful(proposals.larger_volumes(steps[at], plan.kit), plan, steps, at)
    .min_by(it => it.outcome.severity())
}

// A longer chain is only chosen if it cures more.
fn extra_tubes(plan: Plan, steps: [Step], at: Size) -> Remedy? {
  claim if result is some(remedy) { is_sound(remedy, plan, steps, at) }

  var best: Remedy? = none
  for length in 1..=proposals.longest_chain {
    found = helpful(proposals.chains(plan, steps, at, length), plan, steps, at)
        .min_by(it => it.outcome.rank())
      else continue
    if found.outcome.flags.is_empty() { return found }
    if found.outcome.severity() < (best?.outcome.severity() else Int.max_value()) { best = found }
  }

  best
}

fn helpful(changes: [Change], plan: Plan, steps: [Step], at: Size) -> List<Remedy> {
  claim every remedy in result { is_sound(remedy, plan, steps, at) }

  changes.filter_map(change => try_change(change, plan, steps, at))
}

fn try_change(change: Change, plan: Plan, before: [Step], at: Size) -> Remedy? {
  claim if result is some(remedy) { is_sound(remedy, plan, before, at) }

  // The outline refuses a change that would give it too many tubes.
  family = change.apply(plan.family, at) catch _ { return none }
  after = worksheet.steps_for(Plan { ..plan, family })
  outcome = after[try family.position_of(before[at].tube.id)]
  if outcome.severity() >= before[at].severity() or does_harm(before, after) { return none }
  if makes_stock_shorter(before, after) { return none }

  Remedy { change, family, outcome }
}

// Applies the best remedy to each flagged tube. It goes from strong to weak, so that a weak tube
// can share the intermediates that were added for a stronger one.
pub fn fix_all(plan: Plan) -> Family {
  spec first = worksheet.steps_for(plan)
  spec last = worksheet.steps_for(Plan { ..plan, family: result })
  claim is_harmless(first, last)
  claim respects_stock(first, last, plan.stock_on_hand)

  var fixed = copy plan
  var steps = worksheet.steps_for(fixed)
  for tube in plan.family.tubes.sorted_by(tube => -tube.concentration) {
    invariant identical(steps, worksheet.steps_for(fixed)) and is_harmless(first, steps)

    spec earlier = steps
    at = fixed.family.position_of(tube.id) else panic("a remedy removes no tube")
    remedy = first_remedy(fixed, steps, at) else continue
    fixed.family = remedy.family
    steps = worksheet.steps_for(fixed)
    proof harm.stays_harmless(first, earlier, steps)
  }

  fixed.family
}

// The first of `remedies_for`, without the slower searches if a better parent cures everything.
fn first_remedy(plan: Plan, steps: [Step], at: Size) -> Remedy? {
  claim if result is some(remedy) { is_sound(remedy, plan, steps, at) }

  if not may_be_helped(steps, at) { return none }
  if better_parent(plan, steps, at) is some(it) and it.outcome.flags.is_empty() { return it }
  remedies_for(plan, steps, at).first()
}

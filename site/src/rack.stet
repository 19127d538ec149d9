// The ways to change which tubes are made. Each returns a new Family, or fails with a Refusal.
import ./family { Family, Refusal, stock }
import ./made { Made }
import ./plan { Plan }

// Records the tube as made, just as the bench list has it.
pub fn tick(plan: Plan, at: Size) -> Family {
  (tube, parent) = (plan.family.tubes[at], plan.family.parent_of(at))
  if at == stock { fail Refusal.stock_is_fixed }
  if tube.made is not none { fail Refusal.already_made(tube) }
  if plan.family.parents[at] != stock and parent.made is none {
    fail Refusal.parent_not_made(parent)
  }

  var tubes = plan.family.tubes
  tubes[at].made = Made(plan, at)
  Family.of(tubes)
}

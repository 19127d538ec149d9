// The ways to change which tubes are made. Each returns a new Family, or fails with a Refusal.
import ./family { Family, Refusal, Tube, stock }
import ./made { Made }
import ./plan { Plan }
import ./worksheet

// Every other tube is ticked if it was, and with the same label and volumes.
spec fn leaves_others(before: Family, after: Family, at: Size) -> Bool {
  after.tubes.size == before.tubes.size and every i, was in before.tubes {
    now = after.tubes[i]
    now.id == was.id
      and (i == at or (now.made?.label == was.made?.label and now.made?.mix == was.made?.mix))
  }
}

// Records the tube as made, just as the bench list has it.
pub fn tick(plan: Plan, at: Size) -> Family {
  claim if succeeds { leaves_others(plan.family, result, at) }
  claim if succeeds {
    plan.family.parents[at] == stock or plan.family.parent_of(at).made is not none
  }

  claim if succeeds {
    result.tubes[at].made is some(record)
      and record.mix == worksheet.steps_for(plan)[at].recipe.mix
      and not record.is_from_old_parent
  }

  (tube, parent) = (plan.family.tubes[at], plan.family.parent_of(at))
  if at == stock { fail Refusal.stock_is_fixed }
  if tube.made is not none { fail Refusal.already_made(tube) }
  if plan.family.parents[at] != stock and parent.made is none {
    fail Refusal.parent_not_made(parent)
  }

  var tubes = plan.family.tubes
  tubes[at].made = Made(plan, at)
  Family.of(tubes)
}

// The tube was never made. So its transfer goes back, and nothing can have been taken from it.
pub fn untick(family: Family, at: Size) -> Family {
  claim if succeeds {
    leaves_others(family, result, at) and result.tubes[at].made is none
  }

  if family.tubes[at].made is none { return family }

  for child in family.children_of(at) {
    if family.tubes[child].made is some(record) and not record.is_from_old_parent {
      fail Refusal.already_made(family.tubes[child])
    }
  }

  var tubes = family.tubes
  tubes[at] = unmade(tubes[at])
  Family.of(tubes)
}

// Throws the tube away, so that it's planned afresh. Its transfer stays taken.
pub fn make_again(family: Family, at: Size) -> Family {
  claim if succeeds {
    leaves_others(family, result, at) and result.tubes[at].made is none
  }

  claim if succeeds and family.tubes[at].made is not none {
    result.tubes[at].lost == 0
      and result.tubes[family.parents[at]].lost
        == family.parent_of(at).lost + family.tubes[at].taken_from_parent()
  }

  if family.tubes[at].made is none { return family }

  var tubes = family.tubes
  tubes[family.parents[at]].lost += tubes[at].taken_from_parent()
  tubes[at] = unmade(tubes[at])
  for child in family.children_of(at) {
    if edit tubes[child].made is some(record) { record.is_from_old_parent = true }
  }

  Family.of(tubes)
}

// The same plan, with nothing made or taken.
pub fn cleared(plan: Plan) -> Plan {
  claim is_clear(result.family)

  family = Family.of(plan.family.tubes.map(unmade)) catch _ { panic("the outline is the same") }
  Plan { ..plan, family }
}

pub fn is_clear(family: Family) -> Bool { family.tubes.all(it => it.made is none and it.lost == 0) }

fn unmade(tube: Tube) -> Tube { Tube { ..tube, made: none, lost: 0 } }

// The ways to change an outline. Each returns a new Family, or fails with a Refusal.
import ./family { Family, Refusal, Tube, stock }

// No tube that stays is ticked, unticked or given another record.
spec fn keeps_ticks(before: Family, after: Family) -> Bool {
  every was in before.tubes {
    every now in after.tubes { was.id != now.id or identical(now.made, was.made) }
  }
}

// So no edit changes a ticked tube's concentration, least volume or parent.
pub proof fn leaves_made_tubes_alone(before: Family, was: Size, after: Family, now: Size) {
  require keeps_ticks(before, after) and was < before.tubes.size and now < after.tubes.size
  require before.tubes[was].id == after.tubes[now].id and before.tubes[was].made is not none
  claim after.tubes[now].concentration == before.tubes[was].concentration
  claim after.tubes[now].at_least == before.tubes[was].at_least
  claim after.parent_of(now).id == before.parent_of(was).id
}

// Adds a tube as the last of those made from `parent`.
pub fn add(family: Family, parent: Size, tube: Tube) -> Family {
  claim if succeeds { keeps_ticks(family, result) }

  var tubes = copy family.tubes
  tubes.insert(family.end_of_branch(parent), Tube { ..tube, depth: tubes[parent].depth + 1 })
  Family.of(tubes)
}

// Changes a tube's details, and leaves it where it is. All that was made from it, however far down,
// owes its strength to it.
pub fn update(family: Family, at: Size, tube: Tube) -> Family {
  claim if succeeds { keeps_ticks(family, result) }

  was = family.tubes[at]
  if tube.concentration != was.concentration {
    branch = family.tubes[at..family.end_of_branch(at)]
    if branch.first_where(it => it.made is not none) is some(it) { fail Refusal.already_made(it) }
  }

  var tubes = family.tubes
  tubes[at] = Tube { ..tube, id: was.id, depth: was.depth, made: was.made, lost: was.lost }
  Family.of(tubes)
}

// Removes one tube. What was made from it is made from its parent instead. What it has taken
// from its parent stays taken.
pub fn remove(family: Family, at: Size) -> Family {
  claim if succeeds { keeps_ticks(family, result) }
  claim if succeeds {
    result.tubes[family.parents[at]].lost
      == family.parent_of(at).lost + family.tubes[at].taken_from_parent()
  }

  if at == stock { fail Refusal.stock_is_fixed }

  end = family.end_of_branch(at)
  var tubes = family.tubes
  tubes[family.parents[at]].lost += tubes[at].taken_from_parent()
  Family.of(tubes[..at] + indented(tubes[at + 1..end], -1) + tubes[end..])
}

// Puts `tube` between the one at `at` and its parent.
pub fn insert_above(family: Family, at: Size, tube: Tube) -> Family {
  claim if succeeds { keeps_ticks(family, result) }

  if at == stock { fail Refusal.stock_is_fixed }

  end = family.end_of_branch(at)
  tubes = family.tubes
  inserted = Tube { ..tube, depth: tubes[at].depth }
  Family.of(tubes[..at] + [inserted] + indented(tubes[at..end], 1) + tubes[end..])
}

// Moves a tube under `parent`, with all that's made from it. It goes in front of `before`, if
// that's one of the parent's children, and otherwise after them all.
pub fn move(family: Family, at: Size, parent: Size, before: Size? = none) -> Family {
  claim if succeeds { keeps_ticks(family, result) }

  if at == stock { fail Refusal.stock_is_fixed }

  end = family.end_of_branch(at)
  if at <= parent < end { fail Refusal.made_from_itself }

  tubes = family.tubes
  branch = indented(tubes[at..end], tubes[parent].depth + 1 - tubes[at].depth)
  to = family.children_of(parent).first_where(child => child == before)
    else family.end_of_branch(parent)
  Family.of(
    if to <= at {
      tubes[..to] + branch + tubes[to..at] + tubes[end..]
    } else {
      tubes[..at] + tubes[end..to] + branch + tubes[to..]
    }
  )
}

fn indented(tubes: [Tube], levels: Int) -> List<Tube> {
  tubes.map(tube => Tube { ..tube, depth: tube.depth + levels })
}

// The ways to change an outline. Each returns a new Family, or fails with a Refusal.
import ./family { Family, Refusal, Tube, stock }

// Adds a tube as the last of those made from `parent`.
pub fn add(family: Family, parent: Size, tube: Tube) -> Family {
  var tubes = copy family.tubes
  tubes.insert(family.end_of_branch(parent), Tube { ..tube, depth: tubes[parent].depth + 1 })
  Family.of(tubes)
}

// Changes a tube's details, and leaves it where it is. All that was made from it, however far down,
// owes its strength to it.
pub fn update(family: Family, at: Size, tube: Tube) -> Family {
  was = family.tubes[at]
  if tube.concentration != was.concentration {
    branch = family.tubes[at..family.end_of_branch(at)]
    if branch.first_where(it => it.made is not none) is some(it) { fail Refusal.already_made(it) }
  }

  var tubes = family.tubes
  tubes[at] = Tube { ..tube, id: was.id, depth: was.depth, made: was.made, lost: was.lost }
  Family.of(tubes)
}

// Removes one tube. What was made from it is made from its parent instead. What it has taken
// from its parent stays taken.
pub fn remove(family: Family, at: Size) -> Family {
  if at == stock { fail Refusal.stock_is_fixed }

  end = family.end_of_branch(at)
  var tubes = family.tubes
  tubes[family.parents[at]].lost += tubes[at].taken_from_parent()
  Family.of(tubes[..at] + indented(tubes[at + 1..end], -1) + tubes[end..])
}

// Puts `tube` between the one at `at` and its parent.
pub fn insert_above(family: Family, at: Size, tube: Tube) -> Family {
  if at == stock { fail Refusal.stock_is_fixed }

  end = family.end_of_branch(at)
  tubes = family.tubes
  inserted = Tube { ..tube, depth: tubes[at].depth }
  Family.of(tubes[..at] + [inserted] + indented(tubes[at..end], 1) + tubes[end..])
}

// Moves a tube under `parent`, with all that's made from it. It goes in front of `before`, if
// that's one of the parent's children, and otherwise after them all.
pub fn move(family: Family, at: Size, parent: Size, before: Size? = none) -> Family {
  if at == stock { fail Refusal.stock_is_fixed }

  end = family.end_of_branch(at)
  if at <= parent < end { fail Refusal.made_from_itself }

  tubes = family.tubes
  branch = indented(tubes[at..end], tubes[parent].depth + 1 - tubes[at].depth)
  to = family.children_of(parent).first_where(child => child == before)
    else family.end_of_branch(parent)
  Family.of(
    if to <= at {
      tubes[..to] + branch + tubes[to..at] + tubes[end..]
    } else {
      tubes[..at] + tubes[end..to] + branch + tubes[to..]
    }
  )
}

fn indented(tubes: [Tube], levels: Int) -> List<Tube> {
  tubes.map(tube => Tube { ..tube, depth: tube.depth + levels })
}

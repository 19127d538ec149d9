import ./example
import ./helpers { Sprout, grow, molar, plan_from, sketch, volume }
import ./kit { Kit, Pipette }
import ./proposals { Link }

fn changes_for(plan: Plan, at: Size) -> List<Change> {
  remedies_for(plan, worksheet.steps_for(plan), at).map(remedy => remedy.change)
}

fn flagged_after_fixing(plan: Plan) -> List<Text> {
  worksheet.steps_for(Plan { ..plan, family: fix_all(plan) })
    .filter(step => not step.flags.is_empty())
    .map(step => step.tube.name)
}

test "a tube that's fine gets no suggestions" {
  expect changes_for(plan_from(["S, 1 mM", "  A, 100 uM, 180"]), 1) == []
}

test "a tube that's already in the plan is offered before a new one" {
  plan = plan_from(["S, 1 mM", "  A, 10 uM, 900", "  B, 1 uM, 100"])
  expect changes_for(plan, 2) is [:new_parent(1), :intermediates(_, [_])]
}

test "a small transfer gets an intermediate that's large enough to be measured itself" {
  plan = plan_from(["S, 1 mM", "  A, 100 nM, 980"])
  link = Link { concentration: molar("10 uM"), volume: volume("1 mL") }
  expect changes_for(plan, 1) == [:intermediates(0, [link])]
}

test "too little diluent is cured by making more" {
  plan = plan_from(["S, 1 mM", "  A, 990 uM, 80"])
  expect changes_for(plan, 1) == [:make_more(volume("200"))]
}

test "a tube that can't be measured isn't offered as a parent" {
  plan = plan_from(["S, 1 mM", "  A, 10 nM, 900", "  B, 1 nM, 100"])
  expect changes_for(plan, 2) is [:intermediates(0, _)]
}

test "a suggestion never moves the trouble to another tube" {
  // A is at the top of the largest pipette's range, so it has nothing to spare for B.
  plan = plan_from(["S, 1 mM", "  A, 1 uM, 24.5 mL", "  B, 100 nM, 980"])
  expect not changes_for(plan, 2).has(:new_parent(1))
  expect changes_for(plan_from(["S, 1 mM", "  A, 1 uM, 20 mL", "  B, 100 nM, 980"]), 2)
    .has(:new_parent(1))
}

test "nothing is suggested without pipettes, or without room for another tube" {
  var plan = plan_from(["S, 1 mM", "  A, 1 nM, 980"])
  plan.kit.pipettes = []
  expect changes_for(plan, 1) == []
  expect changes_for(plan_from(["S, 1 mM", "  A, 1 nM, 980"] + List.filled(198, "  B, 1 mM")), 1)
    == []
}

test "fixing everything shares intermediates, whatever order the tubes are in" {
  plan = plan_from(["S, 1 mM", "  A, 100 nM, 980", "  B, 200 nM, 980"])
  expect sketch(fix_all(plan)) == "S .Intermediate 1 ..B ...A"
  expect flagged_after_fixing(plan) == []
}

test "the example can be fixed" { expect flagged_after_fixing(example.example_plan()) == [] }

test "even the steepest dilution can be made measurable" {
  plan = plan_from(["S, 10 M", "  A, 1 fM, 500"])
  steps = worksheet.steps_for(Plan { ..plan, family: fix_all(plan) })
  expect steps.all(step => step.flags is [] | [:imprecise])
}

test "fixing leaves every experiment its tube, and spoils none" (sprouts: List<Sprout>) {
  plan = grow(sprouts[..min(sprouts.size, 6)])
  after = worksheet.steps_for(Plan { ..plan, family: fix_all(plan) })
  for was in worksheet.steps_for(plan) {
    now = after.first_where(step => step.tube.id == was.tube.id) else panic("a tube was lost")
    expect (now.tube.name, now.tube.concentration, now.tube.own_use)
      == (was.tube.name, was.tube.concentration, was.tube.own_use)
    expect now.flags.all(flag => flag == :imprecise or was.flags.has(flag))
    if was.flags.is_empty() and was.accuracy is not none { expect now.flags.is_empty() }
  }

  added = after.filter(step => plan.family.position_of(step.tube.id) is none)
  expect added.all(step => step.flags is [] | [:imprecise])
}

test "a rough little pipette isn't used for intermediates if the next one is better" {
  var plan = plan_from(["S, 1 mM", "  A, 1 nM, 980"])
  plan.kit.pipettes.push(Pipette {
    name: "P2",
    least: volume("0.2"),
    most: volume("2"),
    tolerance: 4,
  })

  expect flagged_after_fixing(plan) == []
  expect sketch(fix_all(plan)) == "S .Intermediate 1 ..Intermediate 2 ...A"
}

test "any equipment gets suggestions or none, without a panic" (sprout: Sprout, kit: Kit) {
  _ = fix_all(Plan { ..grow([sprout]), kit })
}

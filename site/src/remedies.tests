import ./example
import ./helpers {
  Sprout, draw_plan, draw_tight_plan, grow, molar, plan_from, sketch, stock_needed, volume,
}
import ./kit { Kit, Pipette }
import ./proposals { Link }

fn changes_for(plan: Plan, at: Size) -> List<Change> {
  remedies_for(plan, worksheet.steps_for(plan), at).map(remedy => remedy.change)
}

fn flagged_after_fixing(plan: Plan) -> List<Text> {
  worksheet.steps_for(Plan { ..plan, family: fix_all(plan) })
    .filter(step => not step.flags.is_empty())
    .map(step => step.tube.name)
}

test "a tube that's fine gets no suggestions" {
  expect changes_for(plan_from(["S, 1 mM", "  A, 100 uM, 180"]), 1) == []
}

test "a tube that's already in the plan is offered before a new one" {
  plan = plan_from(["S, 1 mM", "  A, 10 uM, 900", "  B, 1 uM, 100"])
  expect changes_for(plan, 2) is [:new_parent(1), :intermediates(_, [_])]
}

test "a small transfer gets an intermediate that's large enough to be measured itself" {
  plan = plan_from(["S, 1 mM", "  A, 100 nM, 980"])
  link = Link { concentration: molar("10 uM"), volume: volume("1 mL") }
  expect changes_for(plan, 1) == [:intermediates(0, [link])]
}

test "too little diluent is cured by making more" {
  plan = plan_from(["S, 1 mM", "  A, 990 uM, 80"])
  expect changes_for(plan, 1) == [:make_more(volume("200"))]
}

test "a tube that can't be measured isn't offered as a parent" {
  plan = plan_from(["S, 1 mM", "  A, 10 nM, 900", "  B, 1 nM, 100"])
  expect changes_for(plan, 2) is [:intermediates(0, _)]
}

test "a suggestion never moves the trouble to another tube" {
  // A is at the top of the largest pipette's range, so it has nothing to spare for B.
  plan = plan_from(["S, 1 mM", "  A, 1 uM, 24.5 mL", "  B, 100 nM, 980"])
  expect not changes_for(plan, 2).has(:new_parent(1))
  expect changes_for(plan_from(["S, 1 mM", "  A, 1 uM, 20 mL", "  B, 100 nM, 980"]), 2)
    .has(:new_parent(1))
}

test "nothing is suggested without pipettes, or without room for another tube" {
  var plan = plan_from(["S, 1 mM", "  A, 1 nM, 980"])
  plan.kit.pipettes = []
  expect changes_for(plan, 1) == []
  expect changes_for(plan_from(["S, 1 mM", "  A, 1 nM, 980"] + List.filled(198, "  B, 1 mM")), 1)
    == []
}

test "fixing everything shares intermediates, whatever order the tubes are in" {
  plan = plan_from(["S, 1 mM", "  A, 100 nM, 980", "  B, 200 nM, 980"])
  expect sketch(fix_all(plan)) == "S .Intermediate 1 ..B ...A"
  expect flagged_after_fixing(plan) == []
}

test "the example can be fixed" { expect flagged_after_fixing(example.example_plan()) == [] }

test "even the steepest dilution can be made measurable" {
  plan = plan_from(["S, 10 M", "  A, 1 fM, 500"])
  steps = worksheet.steps_for(Plan { ..plan, family: fix_all(plan) })
  expect steps.all(step => step.flags is [] | [:imprecise])
}

// No experiment loses its tube, and no tube gets a new flag, but for "Imprecise" where the error
// hadn't been known.
fn expect_no_harm(plan: Plan, family: Family) {
  after = worksheet.steps_for(Plan { ..plan, family })
  for was in worksheet.steps_for(plan) {
    now = after.first_where(step => step.tube.id == was.tube.id) else panic("a tube was lost")
    expect (now.tube.name, now.tube.concentration, now.tube.own_use, now.tube.remainder)
      == (was.tube.name, was.tube.concentration, was.tube.own_use, was.tube.remainder)
    expect now.tube.at_least >= was.tube.at_least
    expect now.flags.all(flag => flag == :imprecise or was.flags.has(flag))
    if was.accuracy is not none {
      expect now.accuracy is not none and now.flags.all(flag => was.flags.has(flag))
    }
  }

  added = after.filter(step => plan.family.position_of(step.tube.id) is none)
  expect added.all(step => step.flags is [] | [:imprecise] and step.accuracy is not none)
}

test "fixing leaves every experiment its tube, and spoils none" (sprouts: List<Sprout>) {
  plan = grow(sprouts[..min(sprouts.size, 6)])
  expect_no_harm(plan, fix_all(plan))
}

test "fixing does no harm to a morning's work, whatever the lab has" (seed: u32) {
  set_time_limit(120s)
  plan = draw_plan(seed, 25)
  expect_no_harm(plan, fix_all(plan))
}

test "fixing does no harm to a plan that it takes to the limit of 200 tubes" {
  set_time_limit(120s)
  plan = Plan { ..draw_plan(1, 190), kit: kit.usual_kit(), stock_on_hand: none }
  family = fix_all(plan)
  expect family.tubes.size == 200
  expect_no_harm(plan, family)
}

test "each suggestion does no harm, and gives the step that it promises" (seed: u32) {
  set_time_limit(120s)
  plan = draw_plan(seed, 10)
  steps = worksheet.steps_for(plan)
  for at, was in steps {
    for remedy in remedies_for(plan, steps, at) {
      expect_no_harm(plan, remedy.family)
      expect worksheet.steps_for(Plan { ..plan, family: remedy.family }).has(remedy.outcome)
      expect remedy.outcome.tube.id == was.tube.id and remedy.outcome.severity() < was.severity()
    }
  }
}

test "the stock's need only rises as far as what's on hand" (seed: u32) {
  set_time_limit(120s)
  plan = draw_tight_plan(seed, 8)
  steps = worksheet.steps_for(plan)
  most = max(plan.stock_on_hand else panic("it's drawn with some"), steps[stock].recipe.make)
  expect stock_needed(plan, fix_all(plan)) <= most
  for at in 0..steps.size {
    expect remedies_for(plan, steps, at).all(it => stock_needed(plan, it.family) <= most)
  }
}

test "a cure isn't offered if there's too little stock for it" {
  // Twice as much of A takes 198 µL of stock, which keeps 20 more.
  plan = plan_from(["S, 1 mM", "  A, 990 uM, 80"])
  expect changes_for(Plan { ..plan, stock_on_hand: volume("218") }, 1)
    == [:make_more(volume("200"))]
  expect changes_for(Plan { ..plan, stock_on_hand: volume("217") }, 1) == []
}

test "a rough little pipette isn't used for intermediates if the next one is better" {
  var plan = plan_from(["S, 1 mM", "  A, 1 nM, 980"])
  plan.kit.pipettes.push(Pipette {
    name: "P2",
    least: volume("0.2"),
    most: volume("2"),
    tolerance: 4,
  })

  expect flagged_after_fixing(plan) == []
  expect sketch(fix_all(plan)) == "S .Intermediate 1 ..Intermediate 2 ...A"
}

test "any equipment gets suggestions or none, without a panic or any harm" (
  sprout: Sprout,
  kit: Kit,
) {
  plan = Plan { ..grow([sprout]), kit }
  expect_no_harm(plan, fix_all(plan))
}

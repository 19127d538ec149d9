import codec
import sha256
import ./wording
import ./example
import ./helpers {
  Sprout, ann_and_bo, with_need, with_ticks, with_tube, draw_plan, draw_started_plan,
  draw_tight_plan, grow, molar, plan_from, sketch, stock_needed, volume,
}
import ./kit { Kit, Pipette }
import ./proposals { Link }

fn changes_for(plan: Plan, at: Size) -> List<Change> {
  remedies_for(plan, worksheet.steps_for(plan), at).map(remedy => remedy.change)
}

fn flagged_after_fixing(plan: Plan) -> List<Text> {
  worksheet.steps_for(Plan { ..plan, family: fix_all(plan) })
    .filter(step => not step.flags.is_empty())
    .map(step => step.tube.name)
}

test "a tube that's fine gets no suggestions" {
  expect changes_for(plan_from(["S, 1 mM", "  A, 100 uM, 180"]), 1) == []
}

test "a tube that's already in the plan is offered before a new one" {
  plan = plan_from(["S, 1 mM", "  A, 10 uM, 900", "  B, 1 uM, 100"])
  expect changes_for(plan, 2) is [:new_parent(1), :intermediates(_, [_])]
}

test "a small transfer gets an intermediate that's large enough to be measured itself" {
  plan = plan_from(["S, 1 mM", "  A, 100 nM, 980"])
  link = Link { concentration: molar("10 uM"), volume: volume("1 mL") }
  expect changes_for(plan, 1) == [:intermediates(0, [link])]
}

test "too little diluent is cured by making more" {
  plan = plan_from(["S, 1 mM", "  A, 990 uM, 80"])
  expect changes_for(plan, 1) == [:make_more(volume("200"))]
}

test "a tube that can't be measured isn't offered as a parent" {
  plan = plan_from(["S, 1 mM", "  A, 10 nM, 900", "  B, 1 nM, 100"])
  expect changes_for(plan, 2) is [:intermediates(0, _)]
}

test "a suggestion never moves the trouble to another tube" {
  // A is at the top of the largest pipette's range, so it has nothing to spare for B.
  plan = plan_from(["S, 1 mM", "  A, 1 uM, 24.5 mL", "  B, 100 nM, 980"])
  expect not changes_for(plan, 2).has(:new_parent(1))
  expect changes_for(plan_from(["S, 1 mM", "  A, 1 uM, 20 mL", "  B, 100 nM, 980"]), 2)
    .has(:new_parent(1))
}

test "nothing is suggested without pipettes, or without room for another tube" {
  var plan = plan_from(["S, 1 mM", "  A, 1 nM, 980"])
  plan.kit.pipettes = []
  expect changes_for(plan, 1) == []
  expect changes_for(plan_from(["S, 1 mM", "  A, 1 nM, 980"] + List.filled(198, "  B, 1 mM")), 1)
    == []
}

test "fixing everything shares intermediates, whatever order the tubes are in" {
  plan = plan_from(["S, 1 mM", "  A, 100 nM, 980", "  B, 200 nM, 980"])
  expect sketch(fix_all(plan)) == "S .Intermediate 1 ..B ...A"
  expect flagged_after_fixing(plan) == []
}

test "the example can be fixed" { expect flagged_after_fixing(example.example_plan()) == [] }

test "even the steepest dilution can be made measurable" {
  plan = plan_from(["S, 10 M", "  A, 1 fM, 500"])
  steps = worksheet.steps_for(Plan { ..plan, family: fix_all(plan) })
  expect steps.all(step => step.flags is [] | [:imprecise])
}

// No experiment loses its tube, and no tube gets a new flag, but for "Imprecise" where the error
// hadn't been known.
fn expect_no_harm(plan: Plan, family: Family) {
  after = worksheet.steps_for(Plan { ..plan, family })
  for was in worksheet.steps_for(plan) {
    now = after.first_where(step => step.tube.id == was.tube.id) else panic("a tube was lost")
    expect (now.tube.name, now.tube.concentration, now.tube.own_use, now.tube.remainder)
      == (was.tube.name, was.tube.concentration, was.tube.own_use, was.tube.remainder)
    expect now.tube.at_least >= was.tube.at_least
    expect now.tube.made == was.tube.made and now.tube.lost == was.tube.lost
    expect was.tube.made is none or now.spare() >= min(was.spare(), 0)
    expect now.flags.all(flag => flag == :imprecise or was.flags.has(flag))
    if was.accuracy is not none {
      expect now.accuracy is not none and now.flags.all(flag => was.flags.has(flag))
    }
  }

  added = after.filter(step => plan.family.position_of(step.tube.id) is none)
  expect added.all(step => step.flags is [] | [:imprecise] and step.accuracy is not none)
}

test "fixing leaves every experiment its tube, and spoils none" (sprouts: List<Sprout>) {
  plan = grow(sprouts[..min(sprouts.size, 6)])
  expect_no_harm(plan, fix_all(plan))
}

test "fixing does no harm to a morning's work, whatever the lab has" (seed: u32) {
  set_time_limit(120s)
  plan = draw_plan(seed, 25)
  expect_no_harm(plan, fix_all(plan))
}

test "fixing does no harm to a plan that it takes to the limit of 200 tubes" {
  set_time_limit(120s)
  plan = Plan { ..draw_plan(1, 190), kit: kit.usual_kit(), stock_on_hand: none }
  family = fix_all(plan)
  expect family.tubes.size == 200
  expect_no_harm(plan, family)
}

test "each suggestion does no harm, and gives the step that it promises" (seed: u32) {
  set_time_limit(120s)
  plan = draw_plan(seed, 10)
  steps = worksheet.steps_for(plan)
  for at, was in steps {
    for remedy in remedies_for(plan, steps, at) {
      expect_no_harm(plan, remedy.family)
      expect worksheet.steps_for(Plan { ..plan, family: remedy.family }).has(remedy.outcome)
      expect remedy.outcome.tube.id == was.tube.id and remedy.outcome.severity() < was.severity()
    }
  }
}

test "the stock's need only rises as far as what's on hand" (seed: u32) {
  set_time_limit(120s)
  plan = draw_tight_plan(seed, 8)
  steps = worksheet.steps_for(plan)
  most = max(plan.stock_on_hand else panic("it's drawn with some"), steps[stock].recipe.make)
  expect stock_needed(plan, fix_all(plan)) <= most
  for at in 0..steps.size {
    expect remedies_for(plan, steps, at).all(it => stock_needed(plan, it.family) <= most)
  }
}

test "a cure isn't offered if there's too little stock for it" {
  // Twice as much of A takes 198 µL of stock, which keeps 20 more.
  plan = plan_from(["S, 1 mM", "  A, 990 uM, 80"])
  expect changes_for(Plan { ..plan, stock_on_hand: volume("218") }, 1)
    == [:make_more(volume("200"))]
  expect changes_for(Plan { ..plan, stock_on_hand: volume("217") }, 1) == []
}

test "a rough little pipette isn't used for intermediates if the next one is better" {
  var plan = plan_from(["S, 1 mM", "  A, 1 nM, 980"])
  plan.kit.pipettes.push(Pipette {
    name: "P2",
    least: volume("0.2"),
    most: volume("2"),
    tolerance: 4,
  })

  expect flagged_after_fixing(plan) == []
  expect sketch(fix_all(plan)) == "S .Intermediate 1 ..Intermediate 2 ...A"
}

test "any equipment gets suggestions or none, without a panic or any harm" (
  sprout: Sprout,
  kit: Kit,
) {
  plan = Plan { ..grow([sprout]), kit }
  expect_no_harm(plan, fix_all(plan))
}

test "once mixing has started, no suggestion changes a made tube or leaves it shorter" (seed: u32) {
  set_time_limit(120s)
  plan = draw_started_plan(seed, 10)
  expect_no_harm(plan, fix_all(plan))
  steps = worksheet.steps_for(plan)
  for at, step in steps {
    for remedy in remedies_for(plan, steps, at) {
      expect step.tube.made is none
      expect_no_harm(plan, remedy.family)
    }
  }
}

test "a ticked tube's spare may be used to the last drop, and a short one isn't made shorter" {
  // Cy would take 10 µL of Ann. Without Bo, nothing but Ann's own flag says that it's short.
  plan = with_ticks(plan_from(["Dye, 1 mM", "  Ann, 100 uM, 1 mL", "  Cy, 1 uM, 980"]), [1])
  expect changes_for(with_need(plan, 1, "1070"), 2).has(:new_parent(1))
  for need in ["1070.001", "1200"] {
    expect not changes_for(with_need(plan, 1, need), 2).has(:new_parent(1))
  }
}

test "a tube isn't made larger at the cost of a parent that's already short" {
  // Bo's 2 µL is imprecise, and fits. Ten times as much would fit too, but Cy would lack more.
  made = with_ticks(plan_from(["Dye, 1 mM", "  Ann, 100 uM, 1 mL", "    Bo, 1 uM, 180"]), [1])
  expect changes_for(made, 2).any(it => it is :make_more(_))
  expect changes_for(with_tube(made, 1, "Cy, 10 uM, 980"), 2) is [:intermediates(0, _)]
}

test "ticked tubes with nothing to spare don't crowd out a parent that has enough" {
  full = List.filled(7, "  Full, 50 uM, 980")
  plan = with_ticks(plan_from(["Dye, 1 mM"] + full), [1, 2, 3, 4, 5, 6, 7])
  expect changes_for(with_tube(plan, 7, "Cy, 10 uM, 980"), 8).first() == :new_parent(stock)
}

test "a tube whose parent runs out can be cured by an intermediate from the stock" {
  plan = with_tube(with_ticks(ann_and_bo(), [1, 2]), 1, "Cy, 100 nM, 3950")
  short = with_need(plan, 1, "1062")
  expect changes_for(short, 3) is [:intermediates(0, _)] and changes_for(short, 1) == []
  expect flagged_after_fixing(short) == []
}

// All that's worked out for a plan, and for each suggestion and Fix all.
fn report_on(plan: Plan) -> Text {
  steps = worksheet.steps_for(plan)
  var families: List<Family> = [plan.family, fix_all(plan)]
  for at in 0..steps.size {
    families += remedies_for(plan, steps, at).map(it => it.family)
  }

  families
    .flat_map(family => worksheet.steps_for(Plan { ..plan, family }))
    .map(step => {
      (recipe, flags) = (step.recipe, step.flags.map(it => it.name).join(","))
      "{step.tube.id} {step.parent_at} {recipe.make} {recipe.mix.transfer} {recipe.mix.diluent} {recipe.vessel?.name else ""} {wording.likely_text(step)} {flags}"
    })
    .join("\n")
}

// The digest records what the page answers, and doesn't say that the answers are right. If this
// fails, see which of them changed, with the last good commit in place of HEAD:
//
//     stet eval site/src/remedies.stet --since HEAD 'report_on(draw_plan(u32(each(0..100)), 12))'
//
// Unless you meant to change those answers, or `draw_plan` or `report_on`, mend the code. If you
// did, check a few by hand, put the new digest here, and say why in the commit.
test "no volume, flag or suggestion changes unnoticed, in 100 plans with nothing ticked" {
  set_time_limit(120s)
  reports = List.filled_by(100, seed => report_on(draw_plan(u32(seed), 12)))
  expect codec.hex(sha256.sha256(reports.join("\n")))
    == "68d8663b421fde98bcb3086b5cde7e395665712999f7e0ff2dc18e47afffc175"
}

import ./helpers { Sprout, draw_plan, grow, ann_and_bo, plan_from, volume, with_ticks }
import ./request_entries { read_request, read_series }
import ./series { add_series }
import ./wording

fn flags_of(plan: Plan) -> List<List<Flag>> { steps_for(plan).map(step => step.flags) }

fn errors_of(step: Step) -> Text {
  known = step.accuracy else return "unknown"
  "{(known.likely() * 100.0).to_fixed(2)} {(known.worst() * 100.0).to_fixed(2)}"
}

test "each kind of trouble is flagged, on the tube that has it" {
  plan = plan_from([
    "S, 1 mM",
    "  Fine, 100 uM, 180",
    "  Tiny transfer, 1 uM, 180",
    "  Tiny diluent, 999 uM, 180",
    "  Large transfer, 900 uM, 40 mL",
    "  Huge, 1 uM, 1 L",
    "  Rough, 10 uM, 180",
  ])
  expect flags_of(plan) == [
    [],
    [],
    [:transfer_out_of_range],
    [:diluent_out_of_range],
    [:transfer_out_of_range],
    [:diluent_out_of_range, :no_vessel],
    [:imprecise],
  ]
}

test "a mix that rounding takes over the largest vessel's brim is flagged" {
  plan = plan_from(["S, 1 mM", "  A, 100 uM, 245 mL", "  B, 1 uM, 245 mL"])
  expect flags_of(plan).map(flags => flags.has(:no_vessel)) == [false, false, true]
  expect wording.flag_sentence(:no_vessel, steps_for(plan)[2], plan)
    == "None of your vessels holds 250.25 mL."
}

test "the stock is short only if there's less than is drawn, with its remainder" {
  plan = plan_from(["S, 1 mM, 5", "  A, 100 uM, 180"])
  expect flags_of(Plan { ..plan, stock_on_hand: volume("45") })[0] == []
  expect flags_of(Plan { ..plan, stock_on_hand: volume("45") - 1 })[0] == [:stock_short]
}

test "error builds up along a chain" {
  // A is 100 ± 1.6 µL into 900 ± 8, and B is 20 ± 0.2 into 180 ± 1.6. So A's is 0.9 times the
  // hypotenuse of 1.6% and 0.89%, and at worst A has 101.6 parts in 993.6.
  steps =
    steps_for(plan_from(["S, 1 mM", "  A, 100 uM, 960", "    B, 10 uM, 160", "      C, 10 uM"]))
  expect steps.map(errors_of) == ["0.00 0.00", "1.65 2.25", "2.04 4.01", "2.04 4.01"]
  expect total_diluent(steps) == volume("1080")
  expect largest_error(steps)?.to_fixed(4) == "0.0204"
}

test "rounding that goes the same way at every step builds up in full, and is flagged" {
  var plan = plan_from(["S, 10 mM"])
  plan.kit.error_limit = 2
  for edit pipette in plan.kit.pipettes { pipette.tolerance = 0.1 }
  series = read_series(read_request("A", "1 mM", "2 mL", :molar), "3.162", "12")
  last = steps_for(Plan { ..plan, family: add_series(plan.family, stock, series) })[12]

  // Nine steps put about 949 µL into 2060 and are each 0.3% weak, which leaves this 2.6% weak.
  // The pipettes add 0.7% in quadrature.
  expect wording.likely_text(last) == "±2.7%" and last.flags == [:imprecise]
}

test "no error is claimed for a tube that descends from one that can't be measured" {
  steps = steps_for(plan_from(["S, 1 mM", "  A, 1 nM, 900", "    B, 0.1 nM, 180"]))
  expect steps.map(errors_of) == ["0.00 0.00", "unknown", "unknown"]
  expect largest_error(steps) is none
}

test "following the list never runs a tube dry, or leaves it outside its worst error" (
  sprouts: List<Sprout>,
  slips: [i8; 26],
) {
  steps = steps_for(grow(sprouts))
  var held = [steps[0].recipe.make] + List.filled(steps.size - 1, 0)
  var strengths = [F64(steps[0].tube.concentration)] + List.filled(steps.size - 1, 0.0)
  for i in 1..steps.size {
    step = steps[i]
    held[step.parent_at] -= step.recipe.mix.transfer
    expect held[step.parent_at] >= 0
    held[i] = step.recipe.mix.transfer + step.recipe.mix.diluent

    // Each measurement is off by some share of its pipette's tolerance.
    known = step.accuracy else continue
    dye = F64(step.recipe.mix.transfer)
      + (step.transfer_measure.error() else 0.0) * F64(slips[2 * i]) / 128.0
    rest = F64(step.recipe.mix.diluent)
      + (step.diluent_measure.error() else 0.0) * F64(slips[2 * i + 1]) / 128.0
    strengths[i] = strengths[step.parent_at] * dye / (dye + rest)
    expect (strengths[i] / F64(step.tube.concentration) - 1.0).abs() <= known.worst() + 1e-12
  }

  for i, step in steps { expect held[i] >= step.tube.own_use + step.recipe.remainder }
}

// How far each tube is from its label if every volume is measured exactly.
fn errors_as_mixed(steps: [Step]) -> List<F64> {
  var strengths: List<F64> = [F64(steps[stock].tube.concentration)]
  for step in steps[1..] {
    mix = step.recipe.mix
    strengths.push(strengths[step.parent_at] * F64(mix.transfer) / F64(mix.total()))
  }

  List.filled_by(steps.size, i => (strengths[i] / F64(steps[i].tube.concentration) - 1.0).abs())
}

test "the likely error covers what rounding is sure to do, and with perfect pipettes is just that" (
  seed: u32,
) {
  var plan = draw_plan(seed, 30)
  usual = steps_for(plan)
  for edit pipette in plan.kit.pipettes { pipette.tolerance = 0 }
  perfect = steps_for(plan)
  for i, certain in errors_as_mixed(usual) {
    if usual[i].recipe.make == 0 { continue }  // An empty tube has no strength.
    if usual[i].accuracy is some(known) { expect known.likely() >= certain - 1e-12 }
    if perfect[i].accuracy is some(known) { expect (known.likely() - certain).abs() <= 1e-12 }
  }
}

test "a tube with nothing in it adds no error" {
  var plan = plan_from(["S, 1 mM", "  A, 100 uM"])
  plan.kit.vessels[0].remainder = 0
  expect steps_for(plan).map(errors_of) == ["0.00 0.00", "0.00 0.00"]
}

test "an error is a number, whatever the equipment" (sprouts: List<Sprout>, kit: Kit) {
  for step in steps_for(Plan { ..grow(sprouts), kit }) {
    known = step.accuracy else continue
    expect 0.0 <= known.likely() <= known.worst() and known.worst().is_finite()
  }
}

test "a ticked tube keeps its vessel, volumes and error, and passes that error on" {
  var plan = with_ticks(ann_and_bo(), [1])
  before = steps_for(plan)
  plan.kit.vessels.remove(0)
  plan.kit.pipettes.retain(it => it.name != "P200")
  after = steps_for(plan)
  expect after[1].recipe.vessel == before[1].recipe.vessel
    and after[1].recipe.remainder == volume("20")
  expect after[1].recipe.mix == before[1].recipe.mix and after[1].accuracy == before[1].accuracy
  expect wording.tool_text(after[1].transfer_measure) == "P1000" and after[1].flags == []

  // Bo is now 21 ± 0.4 µL into 189 ± 8, which is 4.18%, on top of Ann's 1.50%.
  expect wording.likely_text(after[2]) == "±4.4%"
}

test "a ticked tube's flags go by the listed equipment" {
  var plan = with_ticks(ann_and_bo(), [1, 2])
  plan.kit = Kit { pipettes: [], vessels: [plan.kit.vessels[0]], error_limit: 2 }
  plan.kit.vessels[0].capacity = volume("1099")
  expect flags_of(plan)[1..] == [
    [:transfer_out_of_range, :diluent_out_of_range, :no_vessel],
    [:transfer_out_of_range, :diluent_out_of_range, :imprecise],
  ]
}

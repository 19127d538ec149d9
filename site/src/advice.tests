import ./helpers {
  ann_and_bo, draw_tight_plan, plan_from, stock_needed, volume, with_ticks, with_tube,
}

fn offered(plan: Plan, on_hand: Volume?, at: Size) -> List<Remedy> {
  stocked = Plan { ..plan, stock_on_hand: on_hand }
  remedies.remedies_for(stocked, worksheet.steps_for(stocked), at)
}

// This reads the figures out of the sentence, as On hand would read them.
test "the advice asks for stock just when that would help, and what it names is enough" (
  seed: u32,
) {
  set_time_limit(120s)
  plan = draw_tight_plan(seed, 8)
  for at, step in worksheet.steps_for(plan) {
    flag = step.flags.first() else continue
    if not offered(plan, plan.stock_on_hand, at).is_empty() { continue }

    said = advice_for(plan, at, flag)
    with_plenty = offered(plan, none, at)
    if with_plenty.is_empty() {
      expect said == usual_advice(flag)
      continue
    }

    opening = "More stock would help. A suggestion needs "
    expect said.starts_with(opening) and said.ends_with(".")
    (needs, has) = said[opening.size..said.size - 1].cut_text(", and you have ")
    expect has.map(volume) == plan.stock_on_hand
    expect volume(needs) == stock_needed(plan, with_plenty[0].family)
    expect not offered(plan, volume(needs), at).is_empty()
  }
}

test "the advice names no more stock than can be entered" {
  // The stock gives Ann 99 µL, or 198 µL after the cure, and keeps 5 mL.
  for (own_use, said) in [
    ("9994.8 mL", "More stock would help. A suggestion needs 10 L, and you have 1 L."),
    ("9994.9 mL", usual_advice(:diluent_out_of_range)),
  ] {
    plan = plan_from(["Dye, 1 mM, {own_use}", "  Ann, 990 uM, 80"])
    expect offered(plan, none, 1).size == 1
    expect advice_for(Plan { ..plan, stock_on_hand: volume("1 L") }, 1, :diluent_out_of_range)
      == said
  }
}

test "a ticked tube is told to be made again, and its child may be told of more stock" {
  plan = Plan {
    ..with_tube(with_ticks(ann_and_bo(), [1, 2]), 1, "Cy, 10 uM, 980"),
    stock_on_hand: volume("130"),
  }

  expect advice_for(plan, 1, :runs_short) == "It's already made. Press Make again to change it."
  expect advice_for(plan, 3, :parent_runs_out)
    == "More stock would help. A suggestion needs 140 µL, and you have 130 µL."
}

import ./helpers { draw_tight_plan, stock_needed, volume }
import ./remedies { Remedy }
import ./units { Volume }

fn offered(plan: Plan, on_hand: Volume?, at: Size) -> List<Remedy> {
  stocked = Plan { ..plan, stock_on_hand: on_hand }
  remedies.remedies_for(stocked, worksheet.steps_for(stocked), at)
}

// This reads the figures out of the sentence, as On hand would read them.
test "the advice asks for stock just when that would help, and what it names is enough" (
  seed: u32,
) {
  set_time_limit(120s)
  plan = draw_tight_plan(seed, 8)
  for at, step in worksheet.steps_for(plan) {
    flag = step.flags.first() else continue
    if not offered(plan, plan.stock_on_hand, at).is_empty() { continue }

    said = advice_for(plan, at, flag)
    with_plenty = offered(plan, none, at)
    if with_plenty.is_empty() {
      expect said == usual_advice(flag)
      continue
    }

    opening = "More stock would help. A suggestion needs "
    expect said.starts_with(opening) and said.ends_with(".")
    (needs, has) = said[opening.size..said.size - 1].cut_text(", and you have ")
    expect has.map(volume) == plan.stock_on_hand
    expect volume(needs) == stock_needed(plan, with_plenty[0].family)
    expect not offered(plan, volume(needs), at).is_empty()
  }
}

import ./edits
import ./family { Tube, stock }
import ./helpers { draw_plan, with_ticks }
import ./plan { Plan }
import ./units { Concentration }
import ./worksheet

// The share of the stock that's in a tube, once it and those above it have been mixed as listed.
fn share_of_stock(steps: [Step], at: Size) -> F64 {
  if at == stock { return 1.0 }

  mix = steps[at].recipe.mix
  share_of_stock(steps, steps[at].parent_at) * F64(mix.transfer) / F64(mix.total())
}

// The plans that differ from this one in a tube's strength, its volume or its parent.
fn variations(plan: Plan, at: Size) -> List<Plan> {
  (outline, tube) = (plan.family, plan.family.tubes[at])
  changed = [Tube { ..tube, own_use: tube.own_use * 2 }]
    + [tube.concentration * 2, tube.concentration * 9 / 10].filter_map(it => Tube {
      ..tube,
      concentration: try Concentration.of(it),
    })

  var found = List<Plan>()
  for it in changed {
    found.push(Plan { ..plan, family: edits.update(outline, at, it) catch _ { continue } })
  }

  for parent in outline.possible_parents(at) {
    found.push(Plan { ..plan, family: edits.move(outline, at, parent) catch _ { continue } })
  }

  found
}

// The earlier page let a plan be edited after its tubes were ticked, so the plan that an old tick
// is read with may not be the one that was mixed.
test "an old tick only matches a step if the tube that was mixed is true to that step's label" (
  seed: u32,
) {
  plan = draw_plan(seed, 8)
  mixed = worksheet.steps_for(plan)
  for edited in 0..mixed.size {
    for next in variations(plan, edited) {
      steps = worksheet.steps_for(next)
      for step in steps[stock + 1..] {
        at = mixed.find_where(it => old_tick_in(mixed, it) == old_tick_in(steps, step))
          else continue
        known = mixed[at].accuracy else continue
        if step.recipe.make == 0 { continue }  // An empty tube has no strength.

        // The stock is what it's now said to be, and always was.
        strength = F64(steps[stock].tube.concentration) * share_of_stock(mixed, at)
        expect (strength / F64(step.tube.concentration) - 1.0).abs() <= known.likely() + 1e-12
      }
    }
  }
}

test "old ticks for every tube are just as if each had been ticked now" (seed: u32) {
  plan = draw_plan(seed, 8)
  steps = worksheet.steps_for(plan)
  saved = steps[stock + 1..].map(step => old_tick_in(steps, step))
  expect adopt(plan, saved) == with_ticks(plan, List.filled_by(8, i => i + 1))
}

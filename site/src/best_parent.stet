// "Best parent", which chooses where a new tube goes. A pasted list uses it for each of its tubes.
import ./family { Family, Refusal, max_tubes, stock }
import ./harm { is_harmless, respects_stock }
import ./plan { Plan }
import ./remedies
import ./requests { Request, add_under }
import ./setting { is_in_series }
import ./worksheet { Step }

// Each tube that's in a series is still there with the volumes that it had, whatever those were.
spec fn leaves_series_alone(before: [Step], after: [Step]) -> Bool {
  every i in 1..before.size {
    was = before[i]
    was.tube.setting is none or was.tube.at_least == 0 or any now in after {
      now.tube.id == was.tube.id
        and now.recipe.make == was.recipe.make
        and now.recipe.mix == was.recipe.mix
    }
  }
}

// Makes the tube from the stock, unless it would be flagged there and another tube is better.
pub fn add_anywhere(plan: Plan, request: Request) -> Family {
  spec unmoved =
    worksheet.steps_for(Plan { ..plan, family: add_under(plan.family, stock, request) })
  spec chosen = worksheet.steps_for(Plan { ..plan, family: result })
  claim if succeeds { respects_stock(unmoved, chosen, plan.stock_on_hand) }
  claim if succeeds { is_harmless(unmoved, chosen) }
  claim if succeeds { leaves_series_alone(unmoved, chosen) }

  added = Plan { ..plan, family: add_under(plan.family, stock, request) }
  steps = worksheet.steps_for(added)
  last = steps.size - 1
  if steps[last].flags.is_empty() { return added.family }

  // Nobody chose this move, so it mustn't change a series' volumes.
  moves =
    remedies.better_parents(added, steps, last).filter(it => keeps_series(plan, it.family, steps))
  moves.min_by(it => it.outcome.rank())?.family else added.family
}

fn keeps_series(plan: Plan, family: Family, before: [Step]) -> Bool {
  claim result == leaves_series_alone(before, worksheet.steps_for(Plan { ..plan, family }))

  if not before.any(it => is_in_series(it.tube)) { return true }

  after = worksheet.steps_for(Plan { ..plan, family })
  for was in before[1..] {
    if not is_in_series(was.tube) { continue }
    now = after[family.position_of(was.tube.id) else return false].recipe
    if now.make != was.recipe.make or now.mix != was.recipe.mix { return false }
  }

  true
}

// The strongest go in first, so that the others can be made from them.
pub fn add_list(plan: Plan, list: [Request]) -> Family {
  if plan.family.tubes.size + list.size > max_tubes { fail Refusal.too_many_tubes }

  var grown = copy plan
  for request in list.sorted_by(it => -it.concentration) {
    grown.family = add_anywhere(grown, request)
  }

  grown.family
}

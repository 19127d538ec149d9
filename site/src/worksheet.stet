// Turns a plan into steps at the bench. The outline, the map and the bench list all show these.
import ./accuracy { Accuracy }
import ./family { Tube, stock }
import ./kit { Kit, Measure }
import ./plan { Plan }
import ./shortfalls { goes_without, lack_of }
import ./units { Concentration }
import ./volumes { Recipe, drawn_from, is_enough_or_made, is_true_to_label }

pub type Flag =
  | transfer_out_of_range
  | diluent_out_of_range
  | no_vessel
  | imprecise
  | stock_short
  | runs_short
  | parent_runs_out

pub data Step {
  tube: Tube,
  // The position of the step that makes its parent. The stock's is its own.
  parent_at: Size,
  recipe: Recipe,
  // How each of the volumes in `recipe.mix` is measured.
  transfer_measure: Measure = :nothing,
  diluent_measure: Measure = :nothing,
  // It's none if this tube, or one that it descends from, can't be measured.
  accuracy: Accuracy?,
  flags: List<Flag>,
  // How short it is if it runs short, and how short its parent is if that runs out.
  shortfall: Int = 0,
}

pub spec fn is_out_of_range(volume: Int, kit: Kit) -> Bool {
  volume > 0 and every pipette in kit.pipettes { volume < pipette.least or volume > pipette.most }
}

spec fn is_flagged_rightly(step: Step, kit: Kit) -> Bool {
  step.flags.has(:transfer_out_of_range) == is_out_of_range(step.recipe.mix.transfer, kit)
    and step.flags.has(:diluent_out_of_range) == is_out_of_range(step.recipe.mix.diluent, kit)
    and step.flags.has(:no_vessel) == lacks_vessel(step, kit)
}

// A ticked tube keeps its vessel, but its flag goes by those that are listed.
spec fn lacks_vessel(step: Step, kit: Kit) -> Bool {
  if step.tube.made is none { return step.recipe.vessel is none }

  every it in kit.vessels {
    it.capacity < step.recipe.mix.transfer + step.recipe.mix.diluent
  }
}

// A volume that's in range is given a listed pipette that can measure it.
spec fn has_right_tool(volume: Int, measure: Measure, kit: Kit) -> Bool {
  :in_range(pipette) = measure else return volume <= 0 or is_out_of_range(volume, kit)
  kit.pipettes.has(pipette) and pipette.least <= volume <= pipette.most
}

spec fn has_right_tools(step: Step, kit: Kit) -> Bool {
  has_right_tool(step.recipe.mix.transfer, step.transfer_measure, kit)
    and has_right_tool(step.recipe.mix.diluent, step.diluent_measure, kit)
}

// An error over the limit is flagged. So is a tube whose error is unknown, unless that comes from
// its parent. A ticked tube keeps the error that it was made with.
spec fn owns_up_to_error(step: Step, parent: Step, kit: Kit) -> Bool {
  if step.tube.made is some(record) {
    return identical(step.accuracy, record.accuracy)
      and step.flags.has(:imprecise)
        == (step.accuracy is some(kept) and kept.likely() * 100.0 > F64(kit.error_limit))
  }

  known = step.accuracy
    else return not step.flags.has(:imprecise)
      and (parent.accuracy is none
        or step.flags.has(:transfer_out_of_range)
        or step.flags.has(:diluent_out_of_range))

  parent.accuracy is not none
    and step.flags.has(:imprecise) == (known.likely() * 100.0 > F64(kit.error_limit))
}

// Returns a step for each tube, in the order to make them, which is also the outline's.
pub fn steps_for(plan: Plan) -> List<Step> {
  spec family = plan.family
  spec recipes_shown = result.map(step => step.recipe)
  claim result.size == family.tubes.size
  claim every i, step in result {
    identical(step.tube, family.tubes[i]) and step.parent_at == family.parents[i]
  }

  // The bench list makes parents before children.
  claim every i in 1..result.size { result[i].parent_at < i }

  // A volume is flagged if it's outside every pipette's range, and a tube if it has no vessel, and
  // only then.
  claim every i in 1..result.size { is_flagged_rightly(result[i], plan.kit) }
  claim every i in 1..result.size { has_right_tools(result[i], plan.kit) }
  claim result[stock].accuracy is not none
  claim every i in 1..result.size {
    owns_up_to_error(result[i], result[result[i].parent_at], plan.kit)
  }

  // No tube overflows without a warning.
  claim every i in 1..result.size {
    volumes.fits_its_vessel(result[i].recipe, result[i].tube, plan.kit.vessels)
  }

  // Nobody runs out partway through, and no tube is mixed to the wrong strength.
  claim every i, step in result {
    is_enough_or_made(
      step.recipe,
      step.tube,
      drawn_from(i, 1, family, recipes_shown),
      plan.kit.vessels,
    )
  }

  // A ticked tube that needs more than it holds is flagged, as is each child that it can't serve,
  // and both say how short it is.
  claim every i in 1..result.size {
    lack = lack_of(i, family, recipes_shown)
    result[i].flags.has(:runs_short) == (family.tubes[i].made is not none and lack > 0)
      and if result[i].flags.has(:runs_short) { result[i].shortfall == lack }
  }

  claim every i in 1..result.size {
    result[i].flags.has(:parent_runs_out) == goes_without(i, family, recipes_shown)
      and if result[i].flags.has(:parent_runs_out) {
        result[i].shortfall == lack_of(family.parents[i], family, recipes_shown)
      }
  }

  // What's poured into a tube covers all that has left it or is still to, or else it's flagged.
  claim every i, step in result {
    given = step.tube.lost + drawn_from(i, 1, family, recipes_shown)
    step.flags.has(:runs_short)
      or step.recipe.mix.transfer + step.recipe.mix.diluent
        >= step.tube.own_use + given + step.recipe.remainder
  }

  // There's a warning if the stock would run out.
  claim if plan.stock_on_hand is some(on_hand) and on_hand < result[stock].recipe.make {
    result[stock].flags == [:stock_short]
  } else {
    result[stock].flags.is_empty()
  }

  // Nobody is told to make less than they asked for, or to waste dye or a large vessel.
  claim volumes.is_just_enough_stock(result[stock].recipe, result[stock].tube)
  claim every step in result[1..] { volumes.makes_what_was_asked(step.recipe, step.tube) }
  claim every step in result {
    volumes.passes_over_no_vessel(step.recipe, step.tube, plan.kit.vessels)
  }

  claim every i in 1..result.size {
    is_true_to_label(
      result[i].recipe.mix,
      result[i].tube.concentration,
      result[result[i].parent_at].tube.concentration,
    )
  }

  // A series keeps its pipette setting for as long as its tubes hold enough.
  claim every i in 1..result.size {
    volumes.keeps_its_setting(result[i].recipe, family.tubes[i], family.parent_of(i).concentration)
  }

  recipes = volumes.work_back(plan.family, plan.kit.vessels)
  unserved = shortfalls.unserved(plan.family, recipes)
  var steps: List<Step> = [stock_step(plan, recipes[stock])]
  for i in 1..recipes.size {
    invariant every k in 1..i {
      steps[k].flags.has(:parent_runs_out) == unserved[k]
        and if unserved[k] {
          steps[k].shortfall == lack_of(family.parents[k], family, recipes)
        }
    }

    parent_at = plan.family.parents[i]
    steps.push(
      next_step(
        plan.family.tubes[i],
        recipes[i],
        parent_at,
        steps[parent_at],
        plan.kit,
        is_unserved: unserved[i],
      )
    )
  }

  prove steps.map(step => step.recipe) == recipes
  steps
}

fn stock_step(plan: Plan, recipe: Recipe) -> Step {
  is_short = plan.stock_on_hand is some(on_hand) and on_hand < recipe.make
  Step {
    tube: plan.family.tubes[stock],
    parent_at: stock,
    recipe,
    accuracy: accuracy.exact,
    flags: if is_short { [:stock_short] } else { [] },
  }
}

fn next_step(
  tube: Tube,
  recipe: Recipe,
  parent_at: Size,
  parent: Step,
  kit: Kit,
  is_unserved: Bool = false,
) -> Step {
  claim identical(result.tube, tube) and result.recipe == recipe and result.parent_at == parent_at
  claim is_flagged_rightly(result, kit) and has_right_tools(result, kit)
  claim owns_up_to_error(result, parent, kit)

  transfer_measure = kit.measure(recipe.mix.transfer)
  diluent_measure = kit.measure(recipe.mix.diluent)
  share = F64(tube.concentration) / F64(parent.tube.concentration)
  (reached, has_vessel) = match tube.made {
    some(record) => (record.accuracy, kit.vessels.any(it => it.capacity >= recipe.mix.total()))
    none => (
      parent.accuracy?.after(recipe.mix, transfer_measure, diluent_measure, share),
      recipe.vessel is not none,
    )
  }

  var flags = List<Flag>()
  if transfer_measure is :in_fills(_, _) | :unmeasurable { flags.push(:transfer_out_of_range) }
  if diluent_measure is :in_fills(_, _) | :unmeasurable { flags.push(:diluent_out_of_range) }
  if not has_vessel { flags.push(:no_vessel) }
  if reached is some(it) and it.likely() * 100.0 > F64(kit.error_limit) { flags.push(:imprecise) }

  var shortfall = 0
  if tube.made is not none and recipe.spare(tube) < 0 {
    flags.push(:runs_short)
    shortfall = -recipe.spare(tube)
  } else if is_unserved {
    flags.push(:parent_runs_out)
    shortfall = -parent.spare()
  }

  Step {
    tube,
    parent_at,
    recipe,
    transfer_measure,
    diluent_measure,
    accuracy: reached,
    flags,
    shortfall,
  }
}

pub fn Step.spare(self) -> Int { @recipe.spare(@tube) }

// What it would be like to make `volume` of a weaker solution from this one. It's a quick guess,
// which leaves out the vessel, and that this tube would have to be larger.
pub fn Step.trial(self, concentration: Concentration, volume: Int, kit: Kit) -> Step {
  mix = volumes.mix_for(volume, concentration, @tube.concentration)
  next_step(
    Tube { ..@tube, concentration, made: none },
    Recipe { ..@recipe, mix },
    @parent_at,
    self,
    kit,
  )
}

// Any other flag counts for more than being imprecise.
pub fn Step.severity(self) -> Int {
  @flags.sum(flag => if flag == :imprecise { 1 } else { 2 })
}

// Of two ways to make a tube, the one with the lower rank is better.
pub fn Step.rank(self) -> (Int, Int) {
  parts_per_million = @accuracy.map(it => (it.likely() * 1e6).to_int_clamped())
  (@severity(), parts_per_million else Int.max_value())
}

pub fn total_diluent(steps: [Step]) -> Int { steps.sum(step => step.recipe.mix.diluent) }

// The largest likely error of any tube, or none if one of them can't be measured.
pub fn largest_error(steps: [Step]) -> F64? {
  var largest = 0.0
  for step in steps { largest = max(largest, (try step.accuracy).likely()) }
  largest
}

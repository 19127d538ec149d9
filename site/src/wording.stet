// The page's words for tubes, flags and refusals.
import ./accuracy { error_text }
import ./family { Family, Refusal, max_tubes, stock }
import ./kit { Kit, Measure }
import ./plan { Plan }
import ./setting
import ./units { volume_text }
import ./worksheet { Flag, Step }

pub fn refusal_text(refusal: Refusal, plan: Plan) -> Text {
  match refusal {
    :stronger_than_parent(child, parent) => {
      strong = "{child.name} ({plan.strength_text(child.concentration)})"
      weak = "{parent.name} ({plan.strength_text(parent.concentration)})"
      "{strong} would be stronger than its parent, {weak}."
    }
    :too_many_tubes => "A plan can have {max_tubes} tubes at most."
    :not_an_outline => "Every tube has to descend from the stock."
    :made_from_itself => "A tube can't be made from itself."
    :stock_is_fixed => "The stock stays at the top."
    :already_made(tube) => "{tube.name} is already made."
    :parent_not_made(parent) => "Make {parent.name} first."
    :series_too_small(make) => "Tubes of {volume_text(make)} are too small for the Volume of each, the Transfer and the unusable remainder. Use a larger Transfer."
    :too_weak_to_label(number) =>
      "Tube {number} would be too weak for this page to label to within 1%."
  }
}

// A few words, for a badge.
pub fn flag_label(flag: Flag, step: Step, kit: Kit) -> Text {
  match flag {
    :transfer_out_of_range => "Transfer {misfit(step.recipe.mix.transfer, kit).label}"
    :diluent_out_of_range => "Diluent {misfit(step.recipe.mix.diluent, kit).label}"
    :no_vessel => "No vessel fits"
    :imprecise => "Imprecise"
    :stock_short => "Not enough stock"
    :runs_short => "Runs short"
    :parent_runs_out => "Parent runs out"
  }
}

pub fn flag_sentence(flag: Flag, step: Step, plan: Plan) -> Text {
  // No flag goes without words, and one for a volume says which volume it is.
  claim not result.is_empty()
  claim if flag == :transfer_out_of_range {
    result.starts_with("The transfer of {volume_text(step.recipe.mix.transfer)} is")
  }

  claim if flag == :diluent_out_of_range {
    result.starts_with("The {volume_text(step.recipe.mix.diluent)} of {plan.diluent} is")
  }

  recipe = step.recipe
  match flag {
    :transfer_out_of_range => out_of_range(
      "The transfer of {volume_text(recipe.mix.transfer)}",
      misfit(recipe.mix.transfer, plan.kit),
      step.transfer_measure,
    )
    :diluent_out_of_range => out_of_range(
      "The {volume_text(recipe.mix.diluent)} of {plan.diluent}",
      misfit(recipe.mix.diluent, plan.kit),
      step.diluent_measure,
    )
    :no_vessel => "None of your vessels holds {volume_text(recipe.mix.total())}."
    :imprecise => {
      // With one decimal, an error that's just over the limit would seem to equal it.
      likely = step.accuracy.map(it => error_text(it.likely(), places: 2)) else "unknown"
      "The likely error is {likely}, and your limit is ±{percent_text(plan.kit.error_limit)}%."
    }
    :stock_short =>
      "You need {volume_text(recipe.make)}, and have {volume_text(plan.stock_on_hand else 0)}."
    :runs_short => shortfall_text(step.tube.name, step)
    :parent_runs_out => shortfall_text(plan.family.tubes[step.parent_at].name, step)
  }
}

fn shortfall_text(name: Str, step: Step) -> Text {
  "{name} is {volume_text(step.shortfall)} short."
}

// For the bench list, if the series' pipette setting would now mix the tube wrong.
pub fn off_setting_text(step: Step, plan: Plan) -> Text? {
  set = try setting.missed_mix(step.tube, step.recipe)
  "Off its series' setting of {volume_text(set.transfer)} into {volume_text(set.diluent)} of {plan.diluent}."
}

// For a tube's panel, which only mentions a setting that applies.
pub fn standing_text(step: Step, plan: Plan) -> Text? {
  match setting.standing_of(
    step.tube,
    plan.family.tubes[step.parent_at].concentration,
    step.recipe,
  ) {
    :as_set => "Its series set these volumes. Clear “Make at least” to make only what's needed."
    :grown => "It needs more than the {volume_text(step.tube.at_least)} that its series set, so its volumes have changed."
    :outside | :edited | :made => none
  }
}

// For the bench list, where the stock has no line of its own to carry the warning.
pub fn stock_short_text(stock_step: Step, plan: Plan) -> Text {
  "There isn't enough stock. {flag_sentence(:stock_short, stock_step, plan)}"
}

table Misfit | label: Str     | reason: Str {
  below      | "too small"    | "is too small for any of your pipettes"
  above      | "too large"    | "is too large for any of your pipettes"
  between    | "out of range" | "isn't in any of your pipettes' ranges"
}

fn misfit(volume: Int, kit: Kit) -> Misfit {
  if kit.pipettes.is_empty() { return :between }
  if kit.pipettes.all(it => volume < it.least) { return :below }
  if kit.pipettes.all(it => volume > it.most) { :above } else { :between }
}

fn out_of_range(subject: Str, how: Misfit, measure: Measure) -> Text {
  :in_fills(pipette, count) = measure else return "{subject} {how.reason}."
  "{subject} {how.reason}. It would take {count} equal fills of the {pipette.name}."
}

pub fn likely_text(step: Step) -> Text {
  step.accuracy.map(it => error_text(it.likely())) else "unknown"
}

pub fn worst_text(step: Step) -> Text {
  step.accuracy.map(it => error_text(it.worst())) else "unknown"
}

pub fn percent_text(percent: kit.Percent) -> Text { units.decimal_text(percent.units, 2) }

// Writes how much weaker a tube is than its parent, as in "1 in 12.5".
pub fn ratio_text(family: Family, at: Size) -> Text {
  ratio = F64(family.parent_of(at).concentration) / F64(family.tubes[at].concentration)
  if ratio >= 1000.0 { return "1 in {ratio.round().to_int_clamped().with_commas()}" }
  "1 in {ratio.round_to(if ratio < 2.0 { 3 } else { 2 }).without_exponent()}"
}

pub fn origin_text(family: Family, at: Size) -> Text {
  if at == stock { return "The stock, which every tube descends from" }

  parent = family.parent_of(at)
  if parent.concentration == family.tubes[at].concentration { return "{parent.name}, undiluted" }
  "{parent.name}, diluted {ratio_text(family, at)}"
}

pub fn removal_text(family: Family, at: Size) -> Text {
  removed = "Removed {family.tubes[at].name}."
  if family.children_of(at).is_empty() { return removed }
  "{removed} What was made from it is now made from {family.parent_of(at).name}."
}

pub fn tool_text(measure: Measure) -> Text {
  claim if measure is :in_range(pipette) { result == pipette.name }

  match measure {
    :nothing => ""
    :in_range(pipette) => pipette.name
    :in_fills(pipette, count) => "{count} fills of the {pipette.name}"
    :unmeasurable => "no pipette"
  }
}

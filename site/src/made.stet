// The record of a tube that has been mixed.
import json { Json }
import ./accuracy { Accuracy }
import ./family { Tube, TubeId, stock }
import ./kit { Vessel }
import ./plan { Plan }
import ./units { Concentration, Volume }
import ./volumes { Mix, is_true_to_label }
import ./worksheet

// What a tube was made as. A Family has no ticked tube that differs from this.
pub data Label {
  concentration: Concentration,
  at_least: Volume,
  parent: TubeId,
  parent_concentration: Concentration,
}

pub fn label_for(tube: Tube, parent: Tube) -> Label {
  Label {
    concentration: tube.concentration,
    at_least: tube.at_least,
    parent: parent.id,
    parent_concentration: parent.concentration,
  }
}

// The tube's step, as it was when it was ticked.
pub type Made {
  pub readonly label: Label,
  pub readonly make: Int,
  pub readonly mix: Mix,
  pub readonly vessel: Vessel?,
  pub readonly accuracy: Accuracy?,
  // Its transfer came from a tube that has since been thrown away, and not from today's parent.
  pub is_from_old_parent: Bool = false,
}
  claim is_true_to_label(@mix, @label.concentration, @label.parent_concentration)
  claim @label.at_least <= @make <= @mix.transfer + @mix.diluent
  claim 200 * (@mix.transfer + @mix.diluent) <= 201 * @make
  claim if @vessel is some(vessel) { @mix.transfer + @mix.diluent <= vessel.capacity }

pub Made is Json

pub fn Made.new(plan: Plan, at: Size) -> Made {
  require at != stock

  step = worksheet.steps_for(plan)[at]
  Made {
    label: label_for(step.tube, plan.family.parent_of(at)),
    make: step.recipe.make,
    mix: step.recipe.mix,
    vessel: step.recipe.vessel,
    accuracy: step.accuracy,
  }
}

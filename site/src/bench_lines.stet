// The bench list in words, for the screen, the printer and a spreadsheet alike.
import fields
import ./family { Tube, stock }
import ./plan { Plan }
import ./units { volume_text }
import ./wording
import ./worksheet { Step }

pub data Line {
  number: Size,
  tube: Text,
  concentration: Text,
  vessel: Text,
  diluent_name: Text,
  diluent: Text,
  diluent_tool: Text,
  transfer: Text,
  transfer_tool: Text,
  parent_number: Size,
  parent_name: Text,
  parent_concentration: Text,
  makes: Text,
  likely_error: Text,
  worst_error: Text,
  warnings: Text,
  is_made: Bool,
}

pub Line is fields.Fields

// The line names the step's own tube, parent, diluent, volumes, tools and errors, and has its tick.
spec fn describes(line: Line, step: Step, parent: Step, plan: Plan) -> Bool {
  line.tube == step.tube.name
    and line.concentration == units.concentration_text(step.tube.concentration, plan.scale)
    and line.vessel == (step.recipe.vessel?.name else "")
    and line.parent_name == parent.tube.name
    and line.parent_concentration == units.concentration_text(parent.tube.concentration, plan.scale)
    and line.diluent_name == plan.diluent
    and line.transfer == volume_text(step.recipe.mix.transfer)
    and line.diluent == volume_text(step.recipe.mix.diluent)
    and line.makes == volume_text(step.recipe.make)
    and line.transfer_tool == wording.tool_text(step.transfer_measure)
    and line.diluent_tool == wording.tool_text(step.diluent_measure)
    and line.likely_error == wording.likely_text(step)
    and line.worst_error == wording.worst_text(step)
    and line.is_made == (step.tube.made is not none)
}

// Every flag is spelled out, and then a setting that the tube has left. A step that has neither
// gets no warning.
spec fn warns_of_all(warnings: Str, step: Step, plan: Plan) -> Bool {
  warnings.is_empty() == (step.flags.is_empty() and not is_off_its_setting(step))
    and (not is_off_its_setting(step) or names_setting(warnings, step.tube, plan))
    and every flag in step.flags { warnings.contains(wording.flag_sentence(flag, step, plan)) }
    and (not step.flags.has(:transfer_out_of_range)
      or warns_of_transfer(warnings, step.recipe.mix.transfer))
}

// It's still to be made and still in its series, but not with the volumes that the series gave it.
pub spec fn is_off_its_setting(step: Step) -> Bool {
  setting = step.tube.setting else return false
  step.tube.made is none and step.tube.at_least > 0 and step.recipe.mix != setting.mix
}

pub spec fn names_setting(warnings: [u8], tube: Tube, plan: Plan) -> Bool {
  setting = tube.setting else return false
  (transfer, diluent) = (volume_text(setting.mix.transfer), volume_text(setting.mix.diluent))
  warnings.ends_with("Off its series' setting of {transfer} into {diluent} of {plan.diluent}.")
}

// An out-of-range transfer is named, whatever else is wrong with the tube.
pub spec fn warns_of_transfer(warnings: [u8], transfer: Int) -> Bool {
  warnings.contains("The transfer of {volume_text(transfer)} is")
}

// The stock is already made, so it has no line.
pub fn lines_for(plan: Plan, steps: [Step]) -> List<Line> {
  require steps.size >= 1
  claim result.size == steps.size - 1
  claim every i, line in result {
    line.number == i + 1 and line.parent_number == steps[i + 1].parent_at
  }

  claim every line in result {
    describes(line, steps[line.number], steps[line.parent_number], plan)
  }

  claim every line in result { warns_of_all(line.warnings, steps[line.number], plan) }

  List.filled_by(steps.size - 1, i => line_for(plan, steps, i + 1))
}

fn line_for(plan: Plan, steps: [Step], number: Size) -> Line {
  claim result.number == number and result.parent_number == steps[number].parent_at
  claim describes(result, steps[number], steps[result.parent_number], plan)
  claim warns_of_all(result.warnings, steps[number], plan)

  step = steps[number]
  Line {
    number,
    tube: step.tube.name,
    concentration: plan.strength_text(step.tube.concentration),
    vessel: step.recipe.vessel?.name else "",
    diluent_name: plan.diluent,
    diluent: volume_text(step.recipe.mix.diluent),
    diluent_tool: wording.tool_text(step.diluent_measure),
    transfer: volume_text(step.recipe.mix.transfer),
    transfer_tool: wording.tool_text(step.transfer_measure),
    parent_number: step.parent_at,
    parent_name: steps[step.parent_at].tube.name,
    parent_concentration: plan.strength_text(steps[step.parent_at].tube.concentration),
    makes: volume_text(step.recipe.make),
    likely_error: wording.likely_text(step),
    worst_error: wording.worst_text(step),
    warnings: warnings_for(step, plan),
    is_made: step.tube.made is not none,
  }
}

fn warnings_for(step: Step, plan: Plan) -> Text {
  claim warns_of_all(result, step, plan)

  var sentences = step.flags.map(flag => wording.flag_sentence(flag, step, plan))
  if wording.off_setting_text(step, plan) is some(note) { sentences.push(note) }
  sentences.join(" ")
}

// Such as "4 × 5 mL tube", for each kind of vessel that's used.
pub fn vessels_to_set_out(steps: [Step]) -> List<Text> {
  var counts = Map<Text, Int>()
  for step in steps[stock + 1..] {
    if step.recipe.vessel is some(vessel) { counts.get_or_insert(vessel.name, 0) += 1 }
  }

  counts.map((name, count) => "{count} × {name}")
}

import ./helpers { plan_from }
import ./worksheet

fn transfer_warning(plan: Plan) -> Text {
  step = worksheet.steps_for(plan)[1]
  flag = Flag.transfer_out_of_range
  "{flag_label(flag, step, plan.kit)}: {flag_sentence(flag, step, plan)}"
}

test "a transfer that's between two ranges, or has no pipette at all, isn't called small or large" {
  var plan = plan_from(["S, 1 mM", "  A, 100 uM, 480"])
  plan.kit.pipettes.retain(it => it.name != "P200")
  expect transfer_warning(plan)
    == "Transfer out of range: The transfer of 50 µL isn't in any of your pipettes' ranges. It would take 3 equal fills of the P20."
  expect tool_text(worksheet.steps_for(plan)[1].transfer_measure) == "3 fills of the P20"

  plan.kit.pipettes = []
  expect transfer_warning(plan)
    == "Transfer out of range: The transfer of 50 µL isn't in any of your pipettes' ranges."
}

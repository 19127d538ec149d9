// The bench list as a spreadsheet.
import csv
import ./bench_lines { Line }
import ./family { stock }
import ./plan { Plan }
import ./wording
import ./worksheet { Step, is_out_of_range }

const headings: List<Text> = [
  "Step", "Tube", "Concentration", "Vessel", "Diluent name", "Diluent", "Diluent with", "Transfer",
  "Transfer with", "From step", "From", "From concentration", "Makes", "Likely error",
  "Worst error", "Warnings", "Made",
]

// What a reader finds in a row, under a heading.
spec fn cell(row: [Text], heading: Str) -> [u8] {
  row.get(headings.find(heading) else -1) else "no such column"
}

spec fn has_whole_line(row: [Text], line: Line) -> Bool {
  row.size == headings.size
    and cell(row, "Step") == "{line.number}"
    and cell(row, "Tube") == line.tube
    and cell(row, "Concentration") == line.concentration
    and cell(row, "Vessel") == line.vessel
    and cell(row, "Diluent name") == line.diluent_name
    and cell(row, "Diluent") == line.diluent
    and cell(row, "Diluent with") == line.diluent_tool
    and cell(row, "Transfer") == line.transfer
    and cell(row, "Transfer with") == line.transfer_tool
    and cell(row, "From step") == "{line.parent_number}"
    and cell(row, "From") == line.parent_name
    and cell(row, "From concentration") == line.parent_concentration
    and cell(row, "Makes") == line.makes
    and cell(row, "Likely error") == line.likely_error
    and cell(row, "Worst error") == line.worst_error
    and cell(row, "Warnings") == line.warnings
    and cell(row, "Made") == if line.is_made { "yes" } else { "" }
}

pub fn as_csv(plan: Plan) -> Text {
  var out = csv.Writer.for_people(',')
  out.write_row(headings)
  for row in rows_for(plan) { out.write_row(row) }

  // Excel needs this mark to read µ and ±.
  "\u{feff}{out.take_text()}"
}

// The stock only has a row if there's too little of it.
fn rows_for(plan: Plan) -> List<List<Text>> {
  spec shown = worksheet.steps_for(plan)
  spec is_short = plan.stock_on_hand is some(on_hand) and on_hand < shown[stock].recipe.make
  spec first = if is_short { 1 } else { 0 }
  claim result.size == first + plan.family.tubes.size - 1
  claim if is_short {
    cell(result[0], "Warnings").starts_with("There isn't enough stock.")
  }

  claim every i, line in bench_lines.lines_for(plan, shown) {
    has_whole_line(result[first + i], line)
  }

  // Whoever works from the download alone is told of each transfer that no pipette can measure.
  claim every i in 1..shown.size {
    transfer = shown[i].recipe.mix.transfer
    if is_out_of_range(transfer, plan.kit) {
      bench_lines.warns_of_transfer(cell(result[first + i - 1], "Warnings"), transfer)
    }
  }

  // They're told of each tube of a series that its one pipette setting would mix wrong.
  claim every i in 1..shown.size {
    if bench_lines.is_off_its_setting(shown[i]) {
      bench_lines.names_setting(cell(result[first + i - 1], "Warnings"), shown[i].tube, plan)
    }
  }

  // They're sent to the tube's own parent, which has been made by then.
  claim every i in 1..shown.size {
    parent = plan.family.parents[i]
    cell(result[first + i - 1], "Step") == "{i}"
      and cell(result[first + i - 1], "From step") == "{parent}"
      and parent < i
  }

  // Each step says what its two liquids are, and the stock's row has neither.
  claim every i in 1..shown.size {
    cell(result[first + i - 1], "Diluent name") == plan.diluent
      and cell(result[first + i - 1], "From concentration")
        == plan.strength_text(plan.family.parent_of(i).concentration)
  }

  claim if is_short {
    cell(result[0], "Diluent name").is_empty() and cell(result[0], "From concentration").is_empty()
  }

  steps = worksheet.steps_for(plan)
  rows = bench_lines.lines_for(plan, steps).map(row_for)
  if steps[stock].flags.has(:stock_short) {
    [stock_short_row(plan, steps[stock])] + rows
  } else {
    rows
  }
}

fn row_for(line: Line) -> List<Text> {
  claim has_whole_line(result, line)

  [
    "{line.number}",
    line.tube,
    line.concentration,
    line.vessel,
    line.diluent_name,
    line.diluent,
    line.diluent_tool,
    line.transfer,
    line.transfer_tool,
    "{line.parent_number}",
    line.parent_name,
    line.parent_concentration,
    line.makes,
    line.likely_error,
    line.worst_error,
    line.warnings,
    if line.is_made { "yes" } else { "" },
  ]
}

fn stock_short_row(plan: Plan, stock_step: Step) -> List<Text> {
  tube = stock_step.tube
  start: List<Text> = ["{stock}", tube.name, plan.strength_text(tube.concentration)]
  end: List<Text> = [wording.stock_short_text(stock_step, plan), ""]
  start + List.filled(headings.size - start.size - end.size, "") + end
}

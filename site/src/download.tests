import random
import ./helpers {
  Row, disturb, draw_series, draw_plan, std_series, molar, plan_from, rows_of, volume, with_need,
  with_ticks,
}
import ./units

fn read_back(plan: Plan) -> List<Text> { csv.rows(as_csv(plan), ',').map(row => row.join("|")) }

test "each figure is under its heading, and each step names its parent's" {
  plan = plan_from(["Dye, 1 mM", "  Ann, 100 uM, 960", "    Bo, 10 uM, 160", "  Cy, 1 uM, 180"])
  expect read_back(plan) == [
    "Step|Tube|Concentration|Vessel|Diluent name|Diluent|Diluent with|Transfer|Transfer with|From step|From|From concentration|Makes|Likely error|Worst error|Warnings|Made",
    "1|Ann|100 µM|1.5 mL microtube|diluent|900 µL|P1000|100 µL|P200|0|Dye|1 mM|1 mL|±1.6%|±2.3%||",
    "2|Bo|10 µM|1.5 mL microtube|diluent|162 µL|P200|18 µL|P20|1|Ann|100 µM|180 µL|±2.1%|±4.2%||",
    "3|Cy|1 µM|1.5 mL microtube|diluent|199.8 µL|P200|0.2 µL|no pipette|0|Dye|1 mM|200 µL|unknown|unknown|The transfer of 0.2 µL is too small for any of your pipettes.|",
  ]
  expect as_csv(plan).starts_with("\u{feff}Step,")
}

test "a shortage of stock comes first, and only if there is one" {
  plan = plan_from(["Dye, 1 mM", "  Ann, 100 uM, 980"])
  expect read_back(Plan { ..plan, stock_on_hand: volume("120") }) == read_back(plan)
  expect read_back(Plan { ..plan, stock_on_hand: volume("119") })[1..] == [
    "0|Dye|1 mM|||||||||||||There isn't enough stock. You need 120 µL, and have 119 µL.|",
    read_back(plan)[1],
  ]
}

test "each step says what to dilute with, and how strong its parent is" {
  tubes = plan_from(["Fluorescein, 1 mM", "  Ann, 100 uM, 960", "    Bo, 10 uM, 160"])
  plan = Plan { ..tubes, diluent: "PBS" }
  top = "Step,Tube,Concentration,Vessel,Diluent name,Diluent,Diluent with,Transfer,Transfer with,From step,From,From concentration,Makes,Likely error,Worst error,Warnings,Made"
  ann = "1,Ann,100 µM,1.5 mL microtube,PBS,900 µL,P1000,100 µL,P200,0,Fluorescein,1 mM,1 mL,±1.6%,±2.3%,,"
  bo = "2,Bo,10 µM,1.5 mL microtube,PBS,162 µL,P200,18 µL,P20,1,Ann,100 µM,180 µL,±2.1%,±4.2%,,"
  expect as_csv(plan).lines() == [top, ann, bo]

  stock_row =
    `0,Fluorescein,1 mM,,,,,,,,,,,,,"There isn't enough stock. You need 120 µL, and have 100 µL.",`
  expect as_csv(Plan { ..plan, stock_on_hand: volume("100") }).lines() == [top, stock_row, ann, bo]
}

test "the Made column says which tubes are made" {
  plan = with_ticks(plan_from(["Dye, 1 mM", "  Ann, 100 uM, 980", "  Bo, 100 uM, 980"]), [2])
  expect rows_of(as_csv(Plan { ..plan, stock_on_hand: 0 })).map(row => row.under("Made"))
    == ["", "", "yes"]
}

test "a series' setting is named after a tube's other warnings" {
  plan = Plan { ..with_need(std_series(2, "500", "1000", "1"), 2, "1 mL"), diluent: "PBS" }
  expect rows_of(as_csv(plan))[1].under("Warnings")
    == "The transfer of 1.1 µL is too small for any of your pipettes. Off its series' setting of 1 µL into 999 µL of PBS."
}

test "a name with commas, quotes and a line break keeps to its cell" {
  var tubes = helpers.tubes_from(["Dye, 1 mM", "  Ann, 1 uM, 180"])
  tubes[1].name = "A, \"b\"\nc"
  row = rows_of(as_csv(Plan { ..plan_from(["Dye, 1 mM"]), family: family.Family.of(tubes) }))[0]
  expect row.under("Tube") == tubes[1].name and row.under("Warnings").starts_with("The transfer")
}

// This reads the text as a technician would, and so covers the wording and the CSV writer too.
test "whoever follows the download is warned of all that goes wrong" (seed: u32) {
  diluent_name = ["PBS", "mQ water", "Tris, pH 7.4", `5% "DMSO"`][seed % 4]
  plan = Plan { ..draw_plan(seed, 30), diluent: diluent_name }
  tubes = plan.family.tubes
  var held: List<Int> = [plan.stock_on_hand else volume("10 L")]
  var strengths: List<Int> = [tubes[stock].concentration]
  var is_short = false
  for row in rows_of(as_csv(plan)) {
    warnings = row.under("Warnings")
    if row.under("Step") == "0" {
      is_short = warnings.contains("enough stock")
      continue
    }

    expect row.under("Step") == "{held.size}" and row.under("Tube") == tubes[held.size].name
    parent_at = row.under("From step").to_int() else -1
    expect 0 <= parent_at < held.size and row.under("From") == tubes[parent_at].name
    expect molar(row.under("From concentration")) == strengths[parent_at]
    expect row.under("Diluent name") == diluent_name

    (transfer, diluent) = (volume(row.under("Transfer")), volume(row.under("Diluent")))
    expect warnings.contains("The transfer of") == has_no_pipette(transfer, plan)
    expect warnings.contains("of {diluent_name} is") == has_no_pipette(diluent, plan)
    match plan.kit.vessels.first_where(it => it.name == row.under("Vessel")) {
      some(vessel) => expect transfer + diluent <= vessel.capacity
      none => expect warnings.contains("None of your vessels")
    }

    label = molar(row.under("Concentration"))
    mixed = F64(strengths[parent_at]) * F64(transfer) / F64(transfer + diluent)
    if transfer >= units.nanoliter { expect (mixed / F64(label) - 1.0).abs() <= 0.01 }
    held[parent_at] -= transfer
    held.push(transfer + diluent)
    strengths.push(label)
  }

  expect held.size == tubes.size
  for i, tube in tubes {
    expect held[i] >= tube.own_use + (tube.remainder else 0) or (i == stock and is_short)
  }
}

// It goes by the first download, and so would notice an edit that forgot the series' volumes.
test "a series' tube has the volumes that it was added with, or else its row names them" (
  seed: u32,
) {
  var rng = random.new(seed)
  added = draw_series(edit rng)
  plan = disturb(added, edit rng)
  given = Map.of(rows_of(as_csv(added)), row => (row.under("Tube"), volumes_in(row)))
  for i, row in rows_of(as_csv(plan)) {
    tube = plan.family.tubes[i + 1]
    (transfer, diluent) = given.get(tube.name) else continue
    if tube.made is not none or tube.at_least == 0 or volumes_in(row) == (transfer, diluent) {
      expect not row.under("Warnings").contains("series")
    } else {
      expect row.under("Warnings")
        .ends_with("Off its series' setting of {transfer} into {diluent} of diluent.")
    }
  }
}

fn volumes_in(row: Row) -> (Text, Text) { (row.under("Transfer"), row.under("Diluent")) }

fn has_no_pipette(amount: Int, plan: Plan) -> Bool {
  amount > 0 and not plan.kit.pipettes.any(it => it.least <= amount <= it.most)
}

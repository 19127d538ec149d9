import ./helpers { volume }

fn tool_for(kit: Kit, amount: Int) -> Text {
  match kit.measure(amount) {
    :nothing => "nothing"
    :in_range(pipette) => pipette.name
    :in_fills(pipette, count) => "{count} × {pipette.name}"
    :unmeasurable => "unmeasurable"
  }
}

test "a range includes both of its ends, and nothing past them" {
  kit = usual_kit()
  expect tool_for(kit, 0) == "nothing"
  expect tool_for(kit, volume("2") - 1) == "unmeasurable"
  expect tool_for(kit, volume("2")) == "P20"
  expect tool_for(kit, volume("25 mL")) == "25 mL pipette"
  expect tool_for(kit, volume("25 mL") + 1) == "2 × 25 mL pipette"
}

test "where ranges overlap, the more exact pipette is used, whatever order they're listed in" {
  var kit = usual_kit()
  for _ in 0..2 {
    expect ["20", "150", "201", "1 mL"].map(it => tool_for(kit, volume(it)))
      == ["P20", "P200", "P1000", "P1000"]
    kit.pipettes.reverse()
  }
}

test "a volume between two ranges takes several fills of the smaller pipette" {
  var kit = usual_kit()
  kit.pipettes.retain(it => it.name != "P200")
  expect tool_for(kit, volume("50")) == "3 × P20"
  expect kit.measure(volume("50")).error() == 600_000.0
}

test "nothing can be measured without a pipette, or between the fills of a fixed one" {
  fixed = Pipette { name: "Fixed", least: volume("10"), most: volume("10"), tolerance: 1 }
  expect tool_for(Kit { ..usual_kit(), pipettes: [] }, volume("10")) == "unmeasurable"
  expect tool_for(Kit { ..usual_kit(), pipettes: [fixed] }, volume("15")) == "unmeasurable"
  expect tool_for(Kit { ..usual_kit(), pipettes: [fixed] }, volume("30")) == "3 × Fixed"
}

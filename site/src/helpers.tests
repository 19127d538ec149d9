// What several files' tests share.
import csv
import random
import ./edits
import ./family { Family, Tube }
import ./kit { Kit, Pipette, Vessel }
import ./plan { Plan }
import ./rack
import ./remedies
import ./request_entries { read_request, read_series, read_setting }
import ./series
import ./units
import ./wording
import ./worksheet

pub fn volume(text: Str) -> units.Volume {
  units.read_volume(text) catch _ { panic("not a volume") }
}

pub fn molar(text: Str) -> units.Concentration {
  units.read_concentration(text, :molar) catch _ { panic("not a concentration") }
}

// Reads lines such as "  A, 10 uM, 500", which are indented two spaces for each level.
pub fn tubes_from(lines: [Str]) -> List<Tube> {
  var tubes = List<Tube>()
  for i, line in lines {
    parts = line.trim().split_text(", ").list()
    tubes.push(Tube {
      id: i + 1,
      name: parts[0],
      concentration: molar(parts[1]),
      own_use: volume(parts.get(2) else "0"),
      depth: (line.size - line.trim().size) / 2,
    })
  }

  tubes
}

pub fn family_from(lines: [Str]) -> Family {
  Family.of(tubes_from(lines)) catch _ { panic("not a family") }
}

// The tubes' names, with a dot for each level.
pub fn sketch(family: Family) -> Text {
  family.tubes.map(tube => ".".repeat(tube.depth) + tube.name).join(" ")
}

pub fn plan_from(lines: [Str]) -> Plan {
  Plan { scale: :molar, family: family_from(lines), kit: kit.usual_kit() }
}

// Ticks the tubes at these positions, in this order.
pub fn with_ticks(plan: Plan, positions: [Size]) -> Plan {
  var next = copy plan
  for at in positions {
    next.family = rack.tick(next, at) catch _ { panic("it can't be ticked") }
  }

  next
}

// Adds a tube as the last of those under `parent`.
pub fn with_tube(plan: Plan, parent: Size, line: Str) -> Plan {
  tube = Tube { ..tubes_from([line])[0], id: plan.family.unused_id() }
  Plan {
    ..plan,
    family: edits.add(plan.family, parent, tube) catch _ { panic("it can't be added") },
  }
}

// Changes one tube's details as its panel would, or fails with the Refusal.
pub fn with_edit(plan: Plan, at: Size, change: fn(edit Tube)) -> Plan {
  var tube = copy plan.family.tubes[at]
  change(edit tube)
  Plan { ..plan, family: edits.update(plan.family, at, tube) }
}

pub fn with_need(plan: Plan, at: Size, own_use: Str) -> Plan {
  with_edit(plan, at, it => it.own_use = volume(own_use)) catch _ { panic("it's never refused") }
}

// What each tube but the stock makes, then its diluent and its transfer.
pub fn volumes_of(plan: Plan) -> List<Text> {
  worksheet.steps_for(plan)[1..].map(step => {
    parts = [step.recipe.mix.diluent, step.recipe.mix.transfer].map(units.volume_text)
    "{units.volume_text(step.recipe.make)} = {parts.join(" + ")}"
  })
}

// Each flag's tube, its label and its warning.
pub fn troubles(plan: Plan) -> List<Text> {
  worksheet.steps_for(plan).flat_map(step => step.flags.map(flag => {
    label = wording.flag_label(flag, step, plan.kit)
    "{step.tube.name}, {label}: {wording.flag_sentence(flag, step, plan)}"
  }))
}

// One of the download's rows, which has a cell for each heading.
pub type Row { cells: Map<Text, Text> }

pub fn Row.under(self, heading: Str) -> Text { @cells.get(heading) else panic("no such column") }

pub fn rows_of(download: Str) -> List<Row> {
  sheet = csv.rows(download, ',')
  headings = sheet[0]
  sheet[1..].map(cells => {
    expect cells.size == headings.size
    Row { cells: Map.of(List.filled_by(cells.size, i => i), i => (headings[i], cells[i])) }
  })
}

// Ann is 990 + 110 µL, with 62 to spare, and Bo is 162 + 18 µL, with none.
pub fn ann_and_bo() -> Plan {
  Plan { ..plan_from(["Dye, 1 mM", "  Ann, 100 uM, 1 mL", "    Bo, 10 uM, 160"]), diluent: "PBS" }
}

// Dye at 1 mM, and a series named Std that has a Transfer.
pub fn std_series(
  count: Int,
  own_use: Str,
  factor: Str,
  transfer: Str,
  first: Str = "100 uM",
) -> Plan {
  plan = plan_from(["Dye, 1 mM"])
  tubes = read_series(read_request("Std", first, own_use, :molar), factor, "{count}")
  setting = read_setting(transfer, factor)
  Plan { ..plan, family: series.add_series_with_setting(plan, 0, tubes, setting) }
}

// Generated tests describe a tube like this, since few lists of random tubes are an outline.
pub data Sprout { parent: u8, dilution: u16, tenths_of_microliter: u16 }

// Grows a plan from the first dozen sprouts.
pub fn grow(sprouts: [Sprout]) -> Plan {
  var plan = plan_from(["Stock, 10 mM"])
  for sprout in sprouts[..min(sprouts.size, 12)] {
    parent = sprout.parent % plan.family.tubes.size
    tube = Tube {
      id: plan.family.unused_id(),
      name: "Tube {plan.family.tubes.size}",
      concentration: max(
        1,
        plan.family.tubes[parent].concentration * 10 / (Int(sprout.dilution) + 10),
      ),
      own_use: Int(sprout.tenths_of_microliter) * 100 * units.nanoliter,
    }

    plan.family = edits.add(plan.family, parent, tube) catch _ { panic("it's no stronger") }
  }

  plan
}

fn pipette(name: Str, least: Str, most: Str, tolerance: kit.Percent) -> Pipette {
  Pipette { name, least: volume(least), most: volume(most), tolerance }
}

fn vessel(name: Str, capacity: Str, remainder: Str) -> Vessel {
  Vessel { name, capacity: volume(capacity), remainder: volume(remainder) }
}

// Some of what real labs have, in any order. A generated Kit can seldom measure anything.
fn draw_kit(edit rng: random.Rng) -> Kit {
  var drawn = kit.usual_kit()
  drawn.pipettes.extend([
    pipette("P2", "0.2", "2", 4),
    pipette("P10", "1", "10", 1),
    pipette("Fixed", "50", "50", 0.5),
  ])
  drawn.vessels.extend([vessel("PCR tube", "200", "5"), vessel("Trough", "25 mL", "6 mL")])
  rng.shuffle(edit drawn.pipettes)
  rng.shuffle(edit drawn.vessels)
  drawn.pipettes.truncate(2 + rng.below(7))
  drawn.vessels.truncate(1 + rng.below(7))
  limits: List<kit.Percent> = [2, 3, 5, 10]
  drawn.error_limit = limits[rng.below(limits.size)]
  drawn
}

// Most of these come to the brim of a vessel, or to the end of a pipette's range.
fn draw_volume(edit rng: random.Rng) -> units.Volume {
  choices = ["0", "10", "80", "195", "333.3", "980", "1480", "4950", "14.8 mL", "24.5 mL"]
  volume(choices[rng.below(choices.size)])
}

// A plan with `count` tubes under the stock, odd equipment, and perhaps no stock to spare.
pub fn draw_plan(seed: u32, count: Size) -> Plan {
  var rng = random.new(seed)
  var plan = Plan { ..plan_from(["Stock, 10 mM"]), kit: draw_kit(edit rng) }
  thousandths = [1000, 999, 900, 500, 333, 100, 100, 30, 10, 3, 1]
  for number in 1..=count {
    parent = if rng.below(3) == 0 { 0 } else { rng.below(number) }
    strength = plan.family.tubes[parent].concentration * thousandths[rng.below(thousandths.size)]
    var tube = Tube {
      id: plan.family.unused_id(),
      name: "Tube {number}",
      concentration: max(1, strength / if rng.below(4) == 0 { 1_000_000 } else { 1000 }),
      own_use: draw_volume(edit rng),
    }

    if rng.below(6) == 0 { tube.at_least = draw_volume(edit rng) }
    if rng.below(6) == 0 { tube.remainder = rng.below(100) * units.microliter }
    plan.family = edits.add(plan.family, parent, tube) catch _ { panic("it's no stronger") }
  }

  needed = worksheet.steps_for(plan)[0].recipe.make
  if rng.below(3) == 0 { plan.stock_on_hand = units.Volume.of(needed - rng.below(2)) }
  plan
}

pub fn stock_needed(plan: Plan, family: Family) -> Int {
  worksheet.steps_for(Plan { ..plan, family })[0].recipe.make
}

// It has no stock, half of what it needs, just enough, or a little to spare.
pub fn draw_tight_plan(seed: u32, count: Size) -> Plan {
  plan = draw_plan(seed, count)
  percent = [0, 50, 100, 102][seed % 4]
  Plan { ..plan, stock_on_hand: stock_needed(plan, plan.family) * percent / 100 }
}

// Some of its tubes have been made, a few of them twice, and then more was asked of others.
pub fn draw_started_plan(seed: u32, count: Size) -> Plan {
  var rng = random.new(seed), plan = draw_plan(seed, count)
  for at in 1..=count {
    if rng.below(4) > 0 {
      plan.family = rack.tick(plan, at) catch _ { continue }
    }
  }

  for at in 1..=count {
    tube = Tube { ..plan.family.tubes[at], own_use: draw_volume(edit rng) }
    plan.family = match rng.below(4) {
      0 => rack.make_again(plan.family, at)
      1 => edits.update(plan.family, at, tube)
      else => continue
    } catch _ {
      panic("neither is refused")
    }
  }

  plan
}

// A few edits, ticks and presses of Fix all, such as may take a series off its setting.
pub fn disturb(plan: Plan, edit rng: random.Rng) -> Plan {
  var next = copy plan
  for _ in 0..1 + rng.below(4) {
    family = copy next.family
    at = 1 + rng.below(family.tubes.size - 1)
    tube = family.tubes[at]
    amount = rng.below(60) * 10 * units.microliter

    // One that's refused is passed over.
    next.family = match rng.below(10) {
      0 => edits.update(family, at, Tube { ..tube, at_least: 0 })
      1 => edits.update(family, at, Tube { ..tube, at_least: amount })
      2 => edits.update(family, at, Tube { ..tube, concentration: tube.concentration * 9 / 10 })
      3 => edits.move(family, at, rng.below(at))
      4 => if family.tubes.size > 2 { edits.remove(family, at) } else { continue }
      5 => if tube.made is none { rack.tick(next, at) } else { rack.make_again(family, at) }
      6 => remedies.fix_all(next)
      else => edits.update(family, at, Tube { ..tube, own_use: amount })
    } catch _ {
      continue
    }
  }

  next
}

// Dye at 1 mM, and a series named Std that has a Transfer.
pub fn draw_series(edit rng: random.Rng) -> Plan {
  (factor, transfer) = [("2", "200"), ("3", "150"), ("10", "40"), ("1.5", "500")][rng.below(4)]
  std_series(2 + rng.below(5), "150", factor, transfer) catch _ { panic("each holds enough") }
}

// What several files' tests share.
import ./edits
import ./family { Family, Tube }
import ./kit
import ./plan { Plan }
import ./units

pub fn volume(text: Str) -> units.Volume {
  units.read_volume(text) catch _ { panic("not a volume") }
}

pub fn molar(text: Str) -> units.Concentration {
  units.read_concentration(text, :molar) catch _ { panic("not a concentration") }
}

// Reads lines such as "  A, 10 uM, 500", which are indented two spaces for each level.
pub fn tubes_from(lines: [Str]) -> List<Tube> {
  var tubes = List<Tube>()
  for i, line in lines {
    parts = line.trim().split_text(", ").list()
    tubes.push(Tube {
      id: i + 1,
      name: parts[0],
      concentration: molar(parts[1]),
      own_use: volume(parts.get(2) else "0"),
      depth: (line.size - line.trim().size) / 2,
    })
  }

  tubes
}

pub fn family_from(lines: [Str]) -> Family {
  Family.of(tubes_from(lines)) catch _ { panic("not a family") }
}

// The tubes' names, with a dot for each level.
pub fn sketch(family: Family) -> Text {
  family.tubes.map(tube => ".".repeat(tube.depth) + tube.name).join(" ")
}

pub fn plan_from(lines: [Str]) -> Plan {
  Plan { scale: :molar, family: family_from(lines), kit: kit.usual_kit() }
}

// Generated tests describe a tube like this, since few lists of random tubes are an outline.
pub data Sprout { parent: u8, dilution: u16, tenths_of_microliter: u16 }

// Grows a plan from the first dozen sprouts.
pub fn grow(sprouts: [Sprout]) -> Plan {
  var plan = plan_from(["Stock, 10 mM"])
  for sprout in sprouts[..min(sprouts.size, 12)] {
    parent = sprout.parent % plan.family.tubes.size
    tube = Tube {
      id: plan.family.unused_id(),
      name: "Tube {plan.family.tubes.size}",
      concentration: max(
        1,
        plan.family.tubes[parent].concentration * 10 / (Int(sprout.dilution) + 10),
      ),
      own_use: Int(sprout.tenths_of_microliter) * 100 * units.nanoliter,
    }

    plan.family = edits.add(plan.family, parent, tube) catch _ { panic("it's no stronger") }
  }

  plan
}

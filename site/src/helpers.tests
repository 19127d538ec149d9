// What several files' tests share.
import ./family { Family, Tube }
import ./units

pub fn volume(text: Str) -> units.Volume {
  units.read_volume(text) catch _ { panic("not a volume") }
}

pub fn molar(text: Str) -> units.Concentration {
  units.read_concentration(text, :molar) catch _ { panic("not a concentration") }
}

// Reads lines such as "  A, 10 uM, 500", which are indented two spaces for each level.
pub fn tubes_from(lines: [Str]) -> List<Tube> {
  var tubes = List<Tube>()
  for i, line in lines {
    parts = line.trim().split_text(", ").list()
    tubes.push(Tube {
      id: i + 1,
      name: parts[0],
      concentration: molar(parts[1]),
      own_use: volume(parts.get(2) else "0"),
      depth: (line.size - line.trim().size) / 2,
    })
  }

  tubes
}

pub fn family_from(lines: [Str]) -> Family {
  Family.of(tubes_from(lines)) catch _ { panic("not a family") }
}

// The tubes' names, with a dot for each level.
pub fn sketch(family: Family) -> Text {
  family.tubes.map(tube => ".".repeat(tube.depth) + tube.name).join(" ")
}

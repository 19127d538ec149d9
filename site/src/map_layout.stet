// Places the tubes on the map. Strength falls from left to right by powers of ten, so the length of
// a line shows how steep its dilution is.
import ./family { Family, stock }
import ./units { Concentration }

pub const width = 860.0
pub const lane_height = 32.0
const left_margin = 30.0
const right_margin = 120.0  // This leaves room for a name.
const top_margin = 42.0
const closest_neighbor = 26.0

// A narrower spread is drawn as if it were this wide, so that small steps don't look steep.
const least_decades = 2.0

// Runs from 0 at the stock to 1 at the plan's weakest tube.
pub fn fading(family: Family, concentration: Concentration) -> F64 {
  strongest = F64(family.tubes[stock].concentration)
  weakest = F64(family.tubes.map(tube => tube.concentration).min() else concentration)
  (strongest / F64(concentration)).log10() / max((strongest / weakest).log10(), least_decades)
}

fn x_of(family: Family, concentration: Concentration) -> F64 {
  (left_margin + fading(family, concentration) * (width - left_margin - right_margin)).round()
}

pub data Spot { x: F64, y: F64 }

// A tube's first child carries on along its lane if there's room. Any other starts a new lane.
pub fn spots(family: Family) -> List<Spot> {
  var placed: List<Spot> = [Spot { x: left_margin, y: top_margin }]
  for i in 1..family.tubes.size {
    (x, previous) = (x_of(family, family.tubes[i].concentration), placed[i - 1])
    follows_on = family.parents[i] == i - 1 and x - previous.x >= closest_neighbor
    placed.push(Spot { x, y: if follows_on { previous.y } else { previous.y + lane_height } })
  }

  placed
}

pub data Tick { key concentration: Concentration, x: F64 }

// The powers of ten that are on the map.
pub fn ticks(family: Family) -> List<Tick> {
  var found = List<Tick>()
  for power in reverse 0..=16 {
    concentration: Concentration = 10.pow(power)
    x = x_of(family, concentration)
    if left_margin <= x <= width - right_margin { found.push(Tick { concentration, x }) }
  }

  found
}

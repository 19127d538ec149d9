// The equipment on the bench, and which piece of it suits a volume.
import ./units { Volume, microliter, milliliter, nanoliter }

pub type Hundredths = Decimal(2)
pub type Percent = Hundredths where 0 <= it <= 50

// `tolerance` is a share of `most`. As in ISO 8655, that same absolute error is allowed all through
// the range, so a pipette is at its worst at the bottom of it.
pub data Pipette { name: Text, least: Volume, most: Volume, tolerance: Percent }
  where nanoliter <= least <= most

// `remainder` is what can't be drawn from the bottom.
pub data Vessel { name: Text, capacity: Volume, remainder: Volume } where remainder < capacity

// A tube is flagged if its likely error is more than `error_limit`.
pub data Kit { pipettes: List<Pipette>, vessels: List<Vessel>, error_limit: Percent }

pub fn usual_kit() -> Kit {
  Kit {
    pipettes: [
      Pipette { name: "P20", least: 2 * microliter, most: 20 * microliter, tolerance: 1 },
      Pipette { name: "P200", least: 20 * microliter, most: 200 * microliter, tolerance: 0.8 },
      Pipette { name: "P1000", least: 100 * microliter, most: milliliter, tolerance: 0.8 },
      Pipette { name: "P5000", least: 500 * microliter, most: 5 * milliliter, tolerance: 0.8 },
      Pipette { name: "25 mL pipette", least: 5 * milliliter, most: 25 * milliliter, tolerance: 1 },
    ],
    vessels: [
      Vessel { name: "1.5 mL microtube", capacity: 1500 * microliter, remainder: 20 * microliter },
      Vessel { name: "5 mL tube", capacity: 5 * milliliter, remainder: 50 * microliter },
      Vessel { name: "15 mL conical", capacity: 15 * milliliter, remainder: 200 * microliter },
      Vessel { name: "50 mL conical", capacity: 50 * milliliter, remainder: 500 * microliter },
      Vessel { name: "250 mL bottle", capacity: 250 * milliliter, remainder: 5 * milliliter },
    ],
    error_limit: 5,
  }
}

// How far one fill may be off, in picoliters.
pub fn Pipette.error(self) -> F64 { F64(@most) * F64(@tolerance) / 100.0 }

// How a volume gets into a tube. Only `in_range` is within a pipette's range.
pub type Measure = nothing | in_range(Pipette) | in_fills(Pipette, count: Int) | unmeasurable

// Picks the most exact pipette whose range has the volume, or else the one that takes fewest fills.
pub fn Kit.measure(self, volume: Int) -> Measure {
  claim (result is :nothing) == (volume <= 0)
  claim (result is :in_range(_)) == @pipettes.any(it => it.least <= volume <= it.most)
  claim if result is :in_range(pipette) {
    @pipettes.has(pipette) and pipette.least <= volume <= pipette.most
  }

  // Each of the equal fills is in the pipette's range.
  claim if result is :in_fills(pipette, count) {
    @pipettes.has(pipette) and count * pipette.least <= volume <= count * pipette.most
  }

  if volume <= 0 { return :nothing }

  suited = @pipettes.filter(it => it.least <= volume <= it.most)
  if suited.min_by(it => it.most * it.tolerance.units) is some(best) { return :in_range(best) }

  able = @pipettes.filter(it => volume / volume.ceil_div(it.most) >= it.least)
  largest = able.max_by(it => it.most) else return :unmeasurable
  :in_fills(largest, volume.ceil_div(largest.most))
}

// How far the volume may be off, in picoliters. A pipette errs the same way at each fill.
pub fn Measure.error(self) -> F64? {
  match self {
    :nothing => 0.0
    :in_range(pipette) => pipette.error()
    :in_fills(pipette, count) => pipette.error() * F64(count)
    :unmeasurable => none
  }
}

// How far a tube's real concentration may be from its label, given the pipettes' tolerances. All
// figures are shares of the label, and take the stock to be exact.
import json { Json }
import ./kit { Measure }
import ./volumes { Mix }

// `as_listed` is what the tube holds if every volume is measured exactly. It's off only by
// rounding, which is no matter of chance, so that builds up in full. `spread` adds the independent
// errors of measuring in quadrature. `lowest` and `highest` are what the tube holds if every
// measurement on the way to it is off by its whole tolerance, in the same direction.
pub type Accuracy { as_listed: F64, spread: F64, lowest: F64, highest: F64 }

pub Accuracy is Json

pub const exact = Accuracy { as_listed: 1.0, spread: 0.0, lowest: 1.0, highest: 1.0 }

pub fn Accuracy.worst(self) -> F64 { max(@highest - 1.0, 1.0 - @lowest) }

pub fn Accuracy.likely(self) -> F64 { min(@spread.hypot(@as_listed - 1.0), @worst()) }

// The accuracy of a tube that's made from this one, and is meant to be `share` as strong. It's none
// if either volume can't be measured.
pub fn Accuracy.after(
  self,
  mix: Mix,
  transfer_measure: Measure,
  diluent_measure: Measure,
  share: F64,
) -> Accuracy? {
  (dye_error, diluent_error) = (try transfer_measure.error(), try diluent_measure.error())
  (dye, rest) = (F64(mix.transfer), F64(mix.diluent))

  // An empty tube adds no error, and nor does a little too much of an undiluted liquid.
  if mix.transfer == 0 or (mix.diluent == 0 and share == 1.0) { return self }

  // The less diluent there is, the less that an error in either volume changes the strength.
  measuring = (rest * dye_error / dye).hypot(diluent_error) / (dye + rest)
  Accuracy {
    as_listed: @as_listed * strength(dye, rest) / share,
    spread: @spread.hypot(measuring),
    lowest: @lowest * strength(dye - dye_error, rest + diluent_error) / share,
    highest: @highest * strength(dye + dye_error, rest - diluent_error) / share,
  }
}

fn strength(dye: F64, rest: F64) -> F64 {
  if dye <= 0.0 { 0.0 } else { dye / (dye + max(rest, 0.0)) }
}

// Writes a share such as 0.0123 as "±1.2%".
pub fn error_text(share: F64, places: Int = 1) -> Text { "±{(share * 100.0).to_fixed(places)}%" }

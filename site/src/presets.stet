// The volumes that a series with one pipette setting gives each of its tubes.
import json { Json }
import ./rounding
import ./units { Concentration, Volume, nanoliter }
import ./volumes { Mix, is_true_to_label }

// `mix` makes `make` at `concentration`, from a parent at `source`. It's kept, since a series'
// concentrations are rounded, and working it out from them could turn 200 µL into 199.9 µL.
pub type Preset {
  pub readonly make: Volume,
  pub readonly concentration: Concentration,
  pub readonly source: Concentration,
  pub readonly mix: Mix,
}
  claim is_true_to_label(@mix, @concentration, @source)
  claim @make <= @mix.transfer + @mix.diluent
  claim 200 * (@mix.transfer + @mix.diluent) <= 201 * @make

pub Preset is Json

// The first tube takes whatever its concentration calls for.
pub fn for_first_tube(make: Volume, concentration: Concentration, source: Concentration) -> Preset {
  require concentration <= source

  Preset { make, concentration, source, mix: volumes.mix_for(make, concentration, source) }
}

// It's none if that transfer would leave the tube over 1% off its label.
pub fn for_later_tube(
  transfer: Volume,
  make: Volume,
  concentration: Concentration,
  source: Concentration,
) -> Preset? {
  require 0 < transfer <= make

  mix = Mix { transfer, diluent: rounding.dial_up(make - transfer) }
  (dye, wanted) = (i128(transfer) * source, i128(mix.total()) * concentration)
  if transfer >= nanoliter and not 99 * wanted <= 100 * dye <= 101 * wanted { return none }

  Preset { make, concentration, source, mix }
}

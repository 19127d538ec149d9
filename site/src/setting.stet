// A series' pipette setting, which is the Transfer that's carried all down the row: what it gives
// each tube, and how a tube stands toward it afterward.
import json { Json }
import ./family { Tube }
import ./rounding
import ./units { Concentration, Volume, nanoliter }
import ./volumes { Mix, Recipe, is_true_to_label }

// The setting as it's asked for: the Transfer, and what each of the series' tubes makes.
pub data SeriesSetting { transfer: Volume, make: Volume } where 0 < transfer <= make

// The setting as one tube stores it, which no edit changes. `mix` is stored since a series'
// concentrations are rounded, and working it out from them could turn 200 µL into 199.9 µL.
//
// The other fields say what `mix` is right for. So `make` is in the tube's `at_least` too: that's
// its "Make at least", which a person or a suggestion may change, while this stays as the series
// set it. Comparing the two tells when it has been changed, and when it has been put back.
pub type TubeSetting {
  pub readonly make: Volume,
  pub readonly concentration: Concentration,
  pub readonly parent_concentration: Concentration,
  pub readonly mix: Mix,
}
  claim is_true_to_label(@mix, @concentration, @parent_concentration)
  claim @make <= @mix.transfer + @mix.diluent
  claim 200 * (@mix.transfer + @mix.diluent) <= 201 * @make

pub TubeSetting is Json { parent_concentration as "source" }

// The first tube takes whatever its concentration calls for.
pub fn SeriesSetting.for_first_tube(
  self,
  concentration: Concentration,
  parent_concentration: Concentration,
) -> TubeSetting {
  require concentration <= parent_concentration

  mix = volumes.mix_for(@make, concentration, parent_concentration)
  TubeSetting { make: @make, concentration, parent_concentration, mix }
}

// It's none if the Transfer would leave the tube over 1% off its label.
pub fn SeriesSetting.for_later_tube(
  self,
  concentration: Concentration,
  parent_concentration: Concentration,
) -> TubeSetting? {
  mix = Mix { transfer: @transfer, diluent: rounding.dial_up(@make - @transfer) }
  (dye, wanted) = (i128(@transfer) * parent_concentration, i128(mix.total()) * concentration)
  if @transfer >= nanoliter and not 99 * wanted <= 100 * dye <= 101 * wanted { return none }

  TubeSetting { make: @make, concentration, parent_concentration, mix }
}

// How a tube stands toward its series. It's worked out afresh each time, so a tube goes back to
// `as_set` as soon as whatever changed is put back.
pub type Standing =
  // It has no setting, or has left its series since its "Make at least" was cleared.
  | outside
  // Its setting applies and makes enough, so it has just those volumes.
  | as_set
  // Its setting applies but makes too little, so it's worked out like any other tube.
  | grown
  // It's still in its series, but its setting doesn't apply, since its concentration, its parent's
  // or its "Make at least" is no longer the same. It too is worked out like any other tube.
  | edited
  // It's ticked, and keeps the volumes that it was made with, whatever its setting is.
  | made

pub fn standing_of(tube: Tube, parent_concentration: Concentration, recipe: Recipe) -> Standing {
  if tube.made is not none { return :made }
  if applicable_mix(tube, parent_concentration) is not none {
    return if recipe.make == tube.at_least { :as_set } else { :grown }
  }

  if is_in_series(tube) { :edited } else { :outside }
}

// This holds for an `edited` tube too, though its setting doesn't apply. Its volumes still matter
// to someone who works down the row with one pipette.
pub fn is_in_series(tube: Tube) -> Bool { tube.setting is not none and tube.at_least > 0 }

// The stored mix, if the tube is still all that it was stored for.
pub fn applicable_mix(tube: Tube, parent_concentration: Concentration) -> Mix? {
  stored = try tube.setting
  if (stored.make, stored.concentration, stored.parent_concentration)
      != (tube.at_least, tube.concentration, parent_concentration) {
    return none
  }

  stored.mix
}

// The stored mix, if the tube is "off its setting": it's `grown` or `edited`, and that has changed
// its volumes. A small change may round to the same ones, and then the pipette needs no resetting.
pub fn missed_mix(tube: Tube, recipe: Recipe) -> Mix? {
  stored = try tube.setting
  if not is_in_series(tube) or tube.made is not none or recipe.mix == stored.mix { return none }

  stored.mix
}

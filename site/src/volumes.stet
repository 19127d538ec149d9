// Works from the last tube back to the stock, to find how much of each to make.
import ./family { Family, Tube, stock }
import ./kit { Vessel }
import ./made { Made }
import ./rounding
import ./setting { applicable_mix }
import ./units { Concentration, nanoliter }

// What goes into a tube: `transfer` comes from its parent, and `diluent` makes up the rest.
pub data Mix { transfer: Int, diluent: Int }

// Each part is rounded to a pipette's dial, so this can be a little more than was asked for.
pub fn Mix.total(self) -> Int { @transfer + @diluent }

pub data Recipe {
  // The volume to make. For the stock, it's the volume to have ready.
  make: Int,
  mix: Mix,
  // All that's been taken from it, and its unticked children's transfers.
  for_children: Int,
  remainder: Int,
  // It's none if no vessel is large enough.
  vessel: Vessel?,
}

// What's over once the tube has met every need. Only a ticked tube's can be less than nothing.
pub fn Recipe.spare(self, tube: Tube) -> Int {
  held = if tube.made is none { @make } else { @mix.total() }
  held - tube.own_use - @for_children - @remainder
}

// An unticked tube is planned to hold enough. A ticked one stays as it was mixed, whatever it
// needs.
pub spec fn is_enough_or_made(
  recipe: Recipe,
  tube: Tube,
  drawn_by_children: Int,
  vessels: [Vessel],
) -> Bool {
  record = tube.made else return holds_enough(recipe, tube, tube.lost + drawn_by_children, vessels)
  recipe.make == record.make
    and recipe.mix == record.mix
    and recipe.vessel == record.vessel
    and recipe.for_children == tube.lost + drawn_by_children
    and if (tube.remainder else record.vessel?.remainder) is some(kept) {
      recipe.remainder == kept
    } else {
      is_most_kept(recipe.remainder, vessels)
    }
}

// The rule for one tube, in terms of what's poured in and what's drawn out.
spec fn holds_enough(
  recipe: Recipe,
  tube: Tube,
  drawn_by_children: Int,
  vessels: [Vessel],
) -> Bool {
  recipe.for_children == drawn_by_children
    and has_right_remainder(recipe, tube, vessels)
    and recipe.make >= tube.own_use + drawn_by_children + recipe.remainder
    and recipe.mix.transfer + recipe.mix.diluent >= recipe.make
}

// The remainder is the tube's own, or else that of a vessel that's large enough. A tube that fits
// in none is allowed the most that any of them keeps.
spec fn has_right_remainder(recipe: Recipe, tube: Tube, vessels: [Vessel]) -> Bool {
  if tube.remainder is some(own) { return recipe.remainder == own }
  if recipe.vessel is some(vessel) {
    return vessels.has(vessel)
      and recipe.remainder == vessel.remainder
      and tube.own_use + recipe.for_children + recipe.remainder <= vessel.capacity
  }

  is_most_kept(recipe.remainder, vessels)
}

spec fn is_most_kept(remainder: Int, vessels: [Vessel]) -> Bool {
  if vessels.is_empty() { return remainder == 0 }

  vessels.all(it => it.remainder <= remainder) and vessels.any(it => it.remainder == remainder)
}

// "Make at least" is honored. Beyond that, rounding adds no more than a tenth to what's needed, and
// no more than 0.5% to what's listed. A ticked tube may have come to need less than was made.
pub spec fn makes_what_was_asked(recipe: Recipe, tube: Tube) -> Bool {
  needed = tube.own_use + recipe.for_children + recipe.remainder
  recipe.make >= tube.at_least
    and (tube.made is not none or recipe.make == tube.at_least or 10 * recipe.make <= 11 * needed)
    and 200 * (recipe.mix.transfer + recipe.mix.diluent) <= 201 * recipe.make
}

// An unticked tube has the volumes that its series set for just as long as they're enough, unless
// it's been given another concentration, strength of parent or least volume.
pub spec fn keeps_its_setting(recipe: Recipe, tube: Tube, parent_concentration: Int) -> Bool {
  setting = tube.setting else return true
  if tube.made is not none or tube.at_least != setting.make { return true }
  if tube.concentration != setting.concentration
      or parent_concentration != setting.parent_concentration {
    return true
  }

  if tube.own_use + recipe.for_children + recipe.remainder <= setting.make {
    recipe.make == setting.make and recipe.mix == setting.mix
  } else {
    recipe.make > setting.make
  }
}

// The stock to have ready is within 0.5% of what's needed, so its flag is no false alarm.
pub spec fn is_just_enough_stock(recipe: Recipe, tube: Tube) -> Bool {
  200 * recipe.make <= 201 * (tube.own_use + recipe.for_children + recipe.remainder)
}

// A vessel with 11% to spare is large enough however the volumes are rounded. So the tube gets that
// one or a smaller one, and isn't flagged for having none. A ticked tube is already in its vessel.
pub spec fn passes_over_no_vessel(recipe: Recipe, tube: Tube, vessels: [Vessel]) -> Bool {
  if tube.made is not none { return true }

  every other in vessels {
    needed = tube.own_use + recipe.for_children + (tube.remainder else other.remainder)
    if 111 * max(needed, tube.at_least) <= 100 * other.capacity {
      recipe.vessel is some(chosen) and chosen.capacity <= other.capacity
    }
  }
}

// All that's poured into a tube goes into its vessel, which is one of those that are listed
// unless the tube is already made.
pub spec fn fits_its_vessel(recipe: Recipe, tube: Tube, vessels: [Vessel]) -> Bool {
  vessel = recipe.vessel else return true
  (tube.made is not none or vessels.has(vessel))
    and recipe.mix.transfer + recipe.mix.diluent <= vessel.capacity
}

// What the tubes from `first` on take out of the one at `parent`.
pub spec fn drawn_from(parent: Int, first: Int, family: Family, recipes: [Recipe]) -> Int {
  range_list(first, recipes.size)
    .sum(i => if draws_on(family, i, parent) { recipes[i].mix.transfer } else { 0 })
}

// What came out of a tube that was thrown away doesn't count against the one that replaces it.
spec fn draws_on(family: Family, child: Int, parent: Int) -> Bool {
  family.parents[child] == parent and family.tubes[child].made?.is_from_old_parent != true
}

// Returns a recipe for each tube, in the outline's order.
pub fn work_back(family: Family, vessels: [Vessel]) -> List<Recipe> {
  claim result.size == family.tubes.size

  // Every unticked tube holds enough for its own use, all its children and its unusable remainder.
  claim every i, tube in family.tubes {
    is_enough_or_made(result[i], tube, drawn_from(i, 1, family, result), vessels)
  }

  claim every i, tube in family.tubes { passes_over_no_vessel(result[i], tube, vessels) }
  claim every i in 1..result.size { makes_what_was_asked(result[i], family.tubes[i]) }
  claim is_just_enough_stock(result[stock], family.tubes[stock])
  claim every i in 1..result.size {
    keeps_its_setting(result[i], family.tubes[i], family.parent_of(i).concentration)
  }

  claim every i in 1..result.size { fits_its_vessel(result[i], family.tubes[i], vessels) }
  claim every i in 1..result.size {
    is_true_to_label(
      result[i].mix,
      family.tubes[i].concentration,
      family.parent_of(i).concentration,
    )
  }

  count = family.tubes.size
  var recipes = List.filled(count, empty_recipe)
  var drawn = List.filled(count, 0)
  for i in reverse 1..count {
    invariant every k in 0..count { drawn[k] == drawn_from(k, i, family, recipes) }

    // A tube's children all come after it, so its own recipe is final once it's been reached.
    invariant every k in i..count {
      is_enough_or_made(recipes[k], family.tubes[k], drawn[k], vessels)
    }

    spec before = recipes
    spec drawn_before = drawn
    prove family.parents[i] < i
    recipes[i] = recipe_for(family.tubes[i], family.parent_of(i).concentration, drawn[i], vessels)
    drawn[family.parents[i]] += if family.tubes[i].made is none {
      recipes[i].mix.transfer
    } else {
      family.tubes[i].taken_from_parent()
    }

    prove every k in i..count { drawn[k] == drawn_before[k] }
    prove is_enough_or_made(recipes[i], family.tubes[i], drawn[i], vessels)
    prove every k in i + 1..count {
      is_enough_or_made(recipes[k], family.tubes[k], drawn[k], vessels)
    }

    prove every k in 0..count {
      drawn_from(k, i + 1, family, recipes) == drawn_from(k, i + 1, family, before)
    }
  }

  spec without_stock = recipes
  recipes[stock] = stock_recipe(family.tubes[stock], drawn[stock], vessels)
  prove every k in 0..count {
    drawn_from(k, 1, family, recipes) == drawn_from(k, 1, family, without_stock)
  }

  recipes
}

const empty_recipe = Recipe {
  make: 0,
  mix: Mix { transfer: 0, diluent: 0 },
  for_children: 0,
  remainder: 0,
  vessel: none,
}

fn recipe_for(
  tube: Tube,
  parent_concentration: Concentration,
  drawn: Int,
  vessels: [Vessel],
) -> Recipe {
  require tube.concentration <= parent_concentration and drawn >= 0
  proved require if tube.made is some(record) {
    record.label.concentration == tube.concentration
      and record.label.at_least == tube.at_least
      and record.label.parent_concentration == parent_concentration
  }

  claim is_enough_or_made(result, tube, drawn, vessels) and result.mix.transfer >= 0
  claim is_true_to_label(result.mix, tube.concentration, parent_concentration)
  claim fits_its_vessel(result, tube, vessels) and passes_over_no_vessel(result, tube, vessels)
  claim makes_what_was_asked(result, tube) and keeps_its_setting(result, tube, parent_concentration)

  for_children = tube.lost + drawn
  if tube.made is some(record) { return made_recipe(tube, record, for_children, vessels) }

  (vessel, remainder) = choose_vessel(tube, parent_concentration, for_children, vessels)
  make = volume_to_make(tube, parent_concentration, for_children, remainder)
  Recipe { make, mix: mix_in(tube, parent_concentration, make), for_children, remainder, vessel }
}

fn made_recipe(tube: Tube, record: Made, for_children: Int, vessels: [Vessel]) -> Recipe {
  remainder = tube.remainder else record.vessel?.remainder else most_kept(vessels)
  Recipe { make: record.make, mix: record.mix, for_children, remainder, vessel: record.vessel }
}

// The stock is already made, so it's taken as it is.
fn stock_recipe(tube: Tube, drawn: Int, vessels: [Vessel]) -> Recipe {
  require drawn >= 0
  claim holds_enough(result, tube, tube.lost + drawn, vessels)
  claim passes_over_no_vessel(result, tube, vessels) and is_just_enough_stock(result, tube)

  for_children = tube.lost + drawn
  (vessel, remainder) = choose_vessel(tube, tube.concentration, for_children, vessels)
  make = rounding.dial_up(tube.own_use + for_children + remainder)
  Recipe { make, mix: Mix { transfer: make, diluent: 0 }, for_children, remainder, vessel }
}

fn volume_to_make(
  tube: Tube,
  parent_concentration: Concentration,
  for_children: Int,
  remainder: Int,
) -> Int {
  require for_children >= 0 and remainder >= 0

  needed = tube.own_use + for_children + remainder

  // Rounding alone mustn't take a tube of a series from 375 µL to 380 µL.
  if needed <= tube.at_least and applicable_mix(tube, parent_concentration) is not none {
    return tube.at_least
  }

  max(tube.at_least, rounding.tidy_up(needed))
}

fn mix_in(tube: Tube, parent_concentration: Concentration, make: Int) -> Mix {
  require make >= 0 and tube.concentration <= parent_concentration

  if make == tube.at_least and applicable_mix(tube, parent_concentration) is some(mix) {
    return mix
  }

  mix_for(make, tube.concentration, parent_concentration)
}

// Returns the smallest vessel that's large enough, and what will be left in the bottom. A larger
// vessel usually keeps more, so each is tried with its own remainder.
fn choose_vessel(
  tube: Tube,
  parent_concentration: Concentration,
  for_children: Int,
  vessels: [Vessel],
) -> (Vessel?, Int) {
  require tube.concentration <= parent_concentration and for_children >= 0
  claim result.1 >= 0 and (tube.remainder is none or tube.remainder == result.1)
  claim if result.0 is some(vessel) { result.1 == (tube.remainder else vessel.remainder) }

  smallest = vessels
    .filter(it => has_room(it, tube, parent_concentration, for_children))
    .min_by(it => it.capacity)
  if smallest is some(vessel) { return (vessel, tube.remainder else vessel.remainder) }

  (none, tube.remainder else most_kept(vessels))
}

fn most_kept(vessels: [Vessel]) -> Int { vessels.map(it => it.remainder).max() else 0 }

fn has_room(
  vessel: Vessel,
  tube: Tube,
  parent_concentration: Concentration,
  for_children: Int,
) -> Bool {
  require tube.concentration <= parent_concentration and for_children >= 0

  make =
    volume_to_make(tube, parent_concentration, for_children, tube.remainder else vessel.remainder)
  if make > vessel.capacity { return false }

  // The mix comes to at most 0.5% more, so it only has to be worked out near the brim.
  201 * make <= 200 * vessel.capacity
    or mix_in(tube, parent_concentration, make).total() <= vessel.capacity
}

// Rounding to the pipettes' dials leaves a tube within 1% of the concentration on its label. That
// can't be said of a transfer under a nanoliter, which is always flagged, so it mustn't be
// rounded away to nothing.
pub spec fn is_true_to_label(mix: Mix, label: Int, parent_concentration: Int) -> Bool {
  dye = mix.transfer * parent_concentration
  wanted = (mix.transfer + mix.diluent) * label
  mix.transfer >= 0
    and mix.diluent >= 0
    and (mix.transfer > 0 or mix.diluent == 0)
    and (mix.transfer < nanoliter or 99 * wanted <= 100 * dye <= 101 * wanted)
}

pub fn mix_for(make: Int, wanted: Concentration, parent_concentration: Concentration) -> Mix {
  require make >= 0 and wanted <= parent_concentration
  claim result.transfer + result.diluent >= make
  claim 200 * (result.transfer + result.diluent) <= 201 * make
  claim is_true_to_label(result, wanted, parent_concentration)
  claim if wanted == parent_concentration { result.diluent == 0 }

  if wanted == parent_concentration or make == 0 {
    return Mix { transfer: rounding.dial_up(make), diluent: 0 }
  }

  exact = Int(i128(make) * wanted / parent_concentration)
  transfer = max(rounding.dial_nearest(exact), 1)
  Mix { transfer, diluent: rounding.dial_up(max(make - transfer, 0)) }
}

import ./helpers { family_from, tubes_from, volume }
import ./kit { usual_kit }
import ./units { volume_text }

fn summary(recipe: Recipe) -> Text {
  [recipe.make, recipe.mix.transfer, recipe.mix.diluent].map(volume_text).join(", ")
}

fn recipes_for(lines: [Str]) -> List<Recipe> { work_back(family_from(lines), usual_kit().vessels) }

test "a parent holds its own use, every child's transfer and its remainder" {
  recipes = recipes_for([
    "S, 1 mM",
    "  A, 100 uM, 300",
    "    B, 50 uM, 980",
    "      C, 5 uM, 180",
    "    D, 25 uM, 380",
  ])

  // C is 180 + 20, B is 980 + 20 + 20 rounded up, D is 380 + 20 and A is 300 + 550 + 100 + 20.
  expect recipes.map(summary) == [
    "117 µL, 117 µL, 0 µL",
    "970 µL, 97 µL, 873 µL",
    "1.1 mL, 550 µL, 550 µL",
    "200 µL, 20 µL, 180 µL",
    "400 µL, 100 µL, 300 µL",
  ]
}

test "both volumes can be set on a dial" {
  recipes = recipes_for(["S, 3 mM", "  A, 1 mM, 140", "  B, 7 uM, 4 mL", "  C, 3 mM, 100"])
  expect recipes[1..].map(summary)
    == ["160 µL, 53.3 µL, 106.7 µL", "4.1 mL, 9.57 µL, 4.1 mL", "120 µL, 120 µL, 0 µL"]
}

test "a tube that outgrows its vessel gets the next one's remainder" {
  recipes = recipes_for(["S, 1 mM", "  A, 100 uM, 1480", "  B, 1 uM, 1481", "  C, 1 uM, 246 mL"])
  expect recipes[1..].map(it => it.vessel?.name else "none")
    == ["1.5 mL microtube", "5 mL tube", "none"]
  expect recipes[1..].map(it => volume_text(it.remainder)) == ["20 µL", "50 µL", "5 mL"]
}

test "a mix that rounding would take over the brim gets the next vessel" {
  // At 1.5 mL these would be 4.5 + 1496 µL and 1.5 + 1499 µL.
  recipes = recipes_for(["S, 10 mM", "  A, 30 uM, 1480", "  B, 10 uM, 1480"])
  expect recipes[1..].map(it => it.vessel?.name else "none") == ["5 mL tube", "5 mL tube"]
  expect recipes[1..].map(summary) == ["1.6 mL, 4.8 µL, 1596 µL", "1.6 mL, 1.6 µL, 1599 µL"]
}

test "a tube can have its own remainder, and a least volume" {
  var tubes = tubes_from(["S, 1 mM", "  A, 100 uM, 100", "  B, 100 uM, 100"])
  tubes[1].remainder = volume("300")
  tubes[2].at_least = volume("2 mL")
  recipes = work_back(Family.of(tubes), usual_kit().vessels)
  expect recipes[1..].map(summary) == ["400 µL, 40 µL, 360 µL", "2 mL, 200 µL, 1.8 mL"]
}

test "the steepest dilution still has a transfer" {
  expect summary(recipes_for(["S, 10 M", "  A, 1 fM, 80"])[1]) == "100 µL, 1 pL, 100 µL"
}

test "the longest chain of the largest tubes doesn't overflow" {
  var tubes = tubes_from(List.filled(200, "A, 10 M, 10 L"))
  for i, edit tube in tubes {
    tube.depth = i
    tube.remainder = tube.own_use
  }

  expect work_back(Family.of(tubes), [])[0].make >= 400 * volume("10 L")
}

// A dial has three digits, or four if the first is a 1.
fn is_on_a_dial(amount: Int) -> Bool {
  var digits = amount
  while digits > 0 and digits % 10 == 0 { digits /= 10 }
  digits < 2000
}

test "any mix can be set on the dials, and a tube as strong as its parent gets no diluent" (
  make: units.Volume,
  one: Concentration,
  other: Concentration,
) {
  (wanted, parent) = (min(one, other), max(one, other))
  for mix in [mix_for(make, wanted, parent), mix_for(make, max(parent - 1, 1), parent)] {
    expect is_on_a_dial(mix.transfer) and is_on_a_dial(mix.diluent)
  }

  expect mix_for(make, parent, parent).diluent == 0
}

test "a least volume with more digits than a dial is rounded up, and not topped up with diluent" {
  var tubes = tubes_from(["S, 1 mM", "  A, 1 mM", "  B, 1 mM", "  C, 999.9 uM"])
  for i, least in ["333.3", "333.7", "333.7"] { tubes[i + 1].at_least = volume(least) }
  expect work_back(Family.of(tubes), usual_kit().vessels)[1..].map(summary)
    == ["333.3 µL, 334 µL, 0 µL", "333.7 µL, 334 µL, 0 µL", "333.7 µL, 334 µL, 0 µL"]
}

import random
import ./helpers { draw_started_plan, molar, plan_from, std_series, volumes_of }
import ./request_entries { read_series, read_setting }
import ./units { Unreadable, volume_text }
import ./wording { refusal_text }

fn refusal_of(
  count: Int,
  own_use: Str,
  factor: Str,
  transfer: Str,
  first: Str = "100 uM",
) -> Text? {
  _ = std_series(count, own_use, factor, transfer, first: first) catch problem {
    return match problem {
      Unreadable(it) => it.reason
      Refusal(it) => refusal_text(it, plan_from(["Dye, 1 mM"]))
    }
  }

  none
}

test "one Transfer goes all the way down, however long or weak the series is" {
  expect volumes_of(std_series(199, "20", "1.1", "500"))[1..]
    == List.filled(198, "550 µL = 50 µL + 500 µL")
  expect volumes_of(std_series(5, "150", "2", "199.9", first: "977 fM"))[1..]
    == List.filled(4, "399.8 µL = 199.9 µL + 199.9 µL")
  expect volumes_of(std_series(9, "150", "3.1623", "200"))[1..]
    == List.filled(8, "632.46 µL = 433 µL + 200 µL")
}

test "a first tube that's as strong as its parent gets no diluent" {
  expect volumes_of(std_series(2, "", "2", "200", first: "1 mM"))
    == ["400 µL = 0 µL + 400 µL", "400 µL = 200 µL + 200 µL"]
}

test "a Transfer may make tubes of 10 L, and no more" {
  expect volumes_of(std_series(2, "150", "2", "5 L"))[1] == "10 L = 5 L + 5 L"
  for (factor, transfer) in [("2", "5.01 L"), ("1000000", "10 L")] {
    expect refusal_of(2, "150", factor, transfer) == "That Transfer would make tubes of over 10 L."
  }
}

test "a Transfer is refused just if a tube wouldn't hold enough" {
  // Each tube passes on 125 µL, and keeps 20.
  expect volumes_of(std_series(3, "230", "3", "125"))[1..]
    == List.filled(2, "375 µL = 250 µL + 125 µL")
  for count in [2, 3] {
    expect refusal_of(count, "230.001", "3", "125")
      == "Tubes of 375 µL are too small for the Volume of each, the Transfer and the unusable remainder. Use a larger Transfer."
  }
}

test "a Transfer is refused if a tube would be off its label" {
  // Half of 25 fM would be labeled 13 fM.
  expect refusal_of(3, "150", "2", "200", first: "100 fM") is none
  expect refusal_of(4, "150", "2", "200", first: "100 fM")
    == "Tube 4 would be too weak for this page to label to within 1%."
}

test "a series has one setting, wherever it's added and whatever the lab has" (seed: u32) {
  set_time_limit(120s)
  var rng = random.new(seed)
  plan = draw_started_plan(seed, 6)
  parents = plan.family.tubes.filter(it => it.concentration >= molar("70 uM"))
  parent = plan.family.position_of(parents[rng.below(parents.size)].id) else panic("it's listed")
  (tenths, count) = (11 + rng.below(90), 2 + rng.below(6))
  factor = units.decimal_text(tenths, 1)
  transfer = (1 + rng.below(1999)) * 10.pow(4 + rng.below(4))
  make = transfer * tenths / 10
  request = Request { name: "Std", concentration: molar("70 uM"), own_use: rng.below(make) }

  setting = read_setting(volume_text(transfer), factor)
  family = add_series_with_setting(
    plan,
    parent,
    read_series(request, factor, "{count}"),
    setting,
  ) catch _ {
    expect plan.kit.vessels.any(it => request.own_use + transfer + it.remainder > make)
    return
  }

  row = worksheet.steps_for(Plan { ..plan, family }).filter(it => it.tube.name.starts_with("Std"))
  expect row.size == count and row[0].parent_at == parent
  expect row.all(it => it.recipe.make == make and it.spare() >= 0)
  for step in row[1..] {
    expect step.recipe.mix.transfer == transfer
    expect step.recipe.mix.diluent == rounding.dial_up(make - transfer)
  }
}

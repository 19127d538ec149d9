import ./family { Family }
import ./helpers { molar, plan_from, volume, volumes_of, with_edit, with_need, with_ticks }
import ./plan { Plan }
import ./rack
import ./worksheet

// By their labels, B would take 199.9 µL of A.
fn sample(make: Str = "400", transfer: Str = "200", strength: Str = "781.3 nM") -> Plan {
  plan = plan_from(["A, 1.563 uM", "  B, {strength}, 150"])
  var tubes = copy plan.family.tubes
  tubes[1].at_least = volume(make)
  tubes[1].setting = SeriesSetting {
    transfer: volume(transfer),
    make: volume(make),
  }.for_later_tube(molar(strength), molar("1.563 uM"))

  Plan { ..plan, family: Family.of(tubes) }
}

test "a setting's transfer is exact" {
  expect volumes_of(sample()) == ["400 µL = 200 µL + 200 µL"]
  expect volumes_of(with_edit(sample(), 1, it => it.setting = none))
    == ["400 µL = 201 µL + 199.9 µL"]
}

test "a setting lasts to the last drop, with no rounding up, and then the tube grows" {
  plan = sample(make: "375", transfer: "125", strength: "521 nM")
  expect volumes_of(with_need(plan, 1, "355")) == ["375 µL = 250 µL + 125 µL"]
  grown = with_need(plan, 1, "355.001")
  expect volumes_of(grown) == ["380 µL = 254 µL + 126.7 µL"]
  expect volumes_of(with_need(grown, 1, "0")) == volumes_of(plan)
}

test "a setting is only for the concentrations and the least volume that it was set with" {
  expect volumes_of(with_edit(sample(), 1, it => it.at_least = 0)) == ["170 µL = 85 µL + 85 µL"]
  expect volumes_of(with_edit(sample(), 1, it => it.at_least = volume("600")))
    == ["600 µL = 300 µL + 300 µL"]
  expect volumes_of(with_edit(sample(), 1, it => it.concentration = molar("785 nM")))
    == ["400 µL = 199 µL + 201 µL"]
  expect volumes_of(with_edit(sample(), 0, it => it.concentration = molar("1.555 uM")))
    == ["400 µL = 199 µL + 201 µL"]
}

// B's standing, and whether it's off its setting.
fn state_of(plan: Plan) -> (Standing, Bool) {
  step = worksheet.steps_for(plan)[1]
  standing = standing_of(step.tube, plan.family.tubes[0].concentration, step.recipe)
  (standing, missed_mix(step.tube, step.recipe) is not none)
}

test "a tube is off its setting only if it's grown or edited, and its volumes show it" {
  expect state_of(sample()) == (:as_set, false)
  expect state_of(with_edit(sample(), 1, it => it.at_least = 0)) == (:outside, false)
  expect state_of(with_edit(sample(), 1, it => it.setting = none)) == (:outside, false)

  grown = with_need(sample(), 1, "500")
  expect state_of(grown) == (:grown, true) and state_of(with_ticks(grown, [1])) == (:made, false)
  expect state_of(with_edit(sample(), 1, it => it.at_least = volume("440"))) == (:edited, true)

  // This is so close that it's still 200 µL into 200 µL.
  nudged = with_edit(sample(), 1, it => it.concentration = molar("781.5 nM"))
  expect state_of(nudged) == (:edited, false)
}

test "a setting outlasts a tick, Make again and Clear ticks" {
  made = with_ticks(sample(), [1])
  again = Plan { ..made, family: rack.make_again(made.family, 1) }
  for plan in [made, again, rack.cleared(made)] { expect volumes_of(plan) == volumes_of(sample()) }
}

test "a setting is saved, and one that would spoil its tube isn't read" {
  text = json.encode(sample())
  expect json.try_decode<Plan>(text) == sample()
  for wrong in [`"diluent":100000000`, `"diluent":300000000`] {
    expect json.try_decode<Plan>(text.replace(`"diluent":200000000`, wrong)) is none
  }

  off_label = text.replace(`200000000,"diluent":200000000`, `100000000,"diluent":300000000`)
  expect json.try_decode<Plan>(off_label) is none
}

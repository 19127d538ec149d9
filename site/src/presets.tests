import ./family { Family }
import ./helpers { molar, plan_from, volume, volumes_of, with_edit, with_need, with_ticks }
import ./plan { Plan }
import ./rack

// By their labels, B would take 199.9 µL of A.
fn sample(make: Str = "400", transfer: Str = "200", strength: Str = "781.3 nM") -> Plan {
  plan = plan_from(["A, 1.563 uM", "  B, {strength}, 150"])
  var tubes = copy plan.family.tubes
  tubes[1].at_least = volume(make)
  tubes[1].preset =
    for_later_tube(volume(transfer), volume(make), molar(strength), molar("1.563 uM"))
  Plan { ..plan, family: Family.of(tubes) }
}

test "a preset's transfer is exact" {
  expect volumes_of(sample()) == ["400 µL = 200 µL + 200 µL"]
  expect volumes_of(with_edit(sample(), 1, it => it.preset = none))
    == ["400 µL = 201 µL + 199.9 µL"]
}

test "a preset lasts to the last drop, with no rounding up, and then the tube grows" {
  plan = sample(make: "375", transfer: "125", strength: "521 nM")
  expect volumes_of(with_need(plan, 1, "355")) == ["375 µL = 250 µL + 125 µL"]
  grown = with_need(plan, 1, "355.001")
  expect volumes_of(grown) == ["380 µL = 254 µL + 126.7 µL"]
  expect volumes_of(with_need(grown, 1, "0")) == volumes_of(plan)
}

test "a preset is only for the concentrations and the least volume that it was set with" {
  expect volumes_of(with_edit(sample(), 1, it => it.at_least = 0)) == ["170 µL = 85 µL + 85 µL"]
  expect volumes_of(with_edit(sample(), 1, it => it.at_least = volume("600")))
    == ["600 µL = 300 µL + 300 µL"]
  expect volumes_of(with_edit(sample(), 1, it => it.concentration = molar("785 nM")))
    == ["400 µL = 199 µL + 201 µL"]
  expect volumes_of(with_edit(sample(), 0, it => it.concentration = molar("1.555 uM")))
    == ["400 µL = 199 µL + 201 µL"]
}

test "a preset outlasts a tick, Make again and Clear ticks" {
  made = with_ticks(sample(), [1])
  again = Plan { ..made, family: rack.make_again(made.family, 1) }
  for plan in [made, again, rack.cleared(made)] { expect volumes_of(plan) == volumes_of(sample()) }
}

test "a preset is saved, and one that would spoil its tube isn't read" {
  text = json.encode(sample())
  expect json.try_decode<Plan>(text) == sample()
  for wrong in [`"diluent":100000000`, `"diluent":300000000`] {
    expect json.try_decode<Plan>(text.replace(`"diluent":200000000`, wrong)) is none
  }

  off_label = text.replace(`200000000,"diluent":200000000`, `100000000,"diluent":300000000`)
  expect json.try_decode<Plan>(off_label) is none
}

import json
import ./edits
import ./family { Tube }
import ./helpers { ann_and_bo, molar, plan_from, sketch, volume, with_ticks }

fn branches() -> Plan {
  plan_from(["S, 1 mM", "  A, 100 uM, 500", "    B, 10 uM, 180", "  C, 100 uM, 500"])
}

fn changed(family: Family, at: Size, change: fn(edit Tube)) -> Family {
  var tube = copy family.tubes[at]
  change(edit tube)
  edits.update(family, at, tube)
}

test "a tube can only be ticked once, and after its parent" {
  expect tick(branches(), 2) fails :parent_not_made(Tube { name: "A", .. })
  expect tick(branches(), stock) fails :stock_is_fixed
  expect tick(with_ticks(branches(), [1]), 1) fails :already_made(Tube { name: "A", .. })
  expect with_ticks(branches(), [1, 2]).family.tubes.map(it => it.made is not none)
    == [false, true, true, false]
}

test "no edit changes a ticked tube's parent, concentration or least volume" {
  family = with_ticks(branches(), [1, 2, 3]).family
  expect changed(family, 2, it => it.concentration += 1) fails :already_made(Tube { name: "B", .. })
  expect changed(family, 2, it => it.at_least = 1) fails :already_made(Tube { name: "B", .. })
  expect edits.move(family, 2, 3) fails :already_made(Tube { name: "B", .. })
  expect edits.remove(family, 1) fails :already_made(Tube { name: "B", .. })
  expect edits.insert_above(family, 2, Tube {
    id: 9,
    name: "N",
    concentration: molar("100 uM"),
  }) fails :already_made(Tube { name: "B", .. })
}

test "a new concentration above ticked tubes is refused for the first of them" {
  expect changed(
    with_ticks(branches(), [3, 1, 2]).family,
    stock,
    it => it.concentration *= 2,
  ) fails :already_made(Tube { name: "A", .. })

  family = with_ticks(branches(), [3]).family
  expect changed(family, stock, it => it.concentration *= 2) fails :already_made(Tube {
    name: "C",
    ..,
  })

  expect changed(family, 1, it => it.concentration *= 2).tubes[1].concentration == molar("200 uM")
}

test "a ticked tube can still be renamed, asked for more, and moved among its siblings" {
  family = with_ticks(branches(), [1, 2, 3]).family
  next = changed(family, 1, it => (it.name, it.own_use, it.remainder) = ("Z", volume("2 mL"), 0))
  expect next.tubes[1].made == family.tubes[1].made
  expect sketch(edits.move(next, 3, stock, before: 1)) == "S .C .Z ..B"
}

test "a saved plan has its made tubes, and isn't read if one has been tampered with" {
  plan = with_ticks(ann_and_bo(), [1, 2])
  text = json.encode(plan)
  expect json.try_decode<Plan>(text) == plan
  for (was, now) in [(`"parent":2`, `"parent":1`), (`"transfer":18000000`, `"transfer":18500000`)] {
    expect json.try_decode<Plan>(text.replace(was, now)) is none
  }
}

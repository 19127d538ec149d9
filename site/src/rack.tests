import json
import ./edits
import ./family { Tube }
import ./helpers { ann_and_bo, molar, plan_from, sketch, volume, with_edit, with_need, with_ticks }
import ./worksheet

fn branches() -> Plan {
  plan_from(["S, 1 mM", "  A, 100 uM, 500", "    B, 10 uM, 180", "  C, 100 uM, 500"])
}

test "a tube can only be ticked once, and after its parent" {
  expect tick(branches(), 2) fails :parent_not_made(Tube { name: "A", .. })
  expect tick(branches(), stock) fails :stock_is_fixed
  expect tick(with_ticks(branches(), [1]), 1) fails :already_made(Tube { name: "A", .. })
  expect with_ticks(branches(), [1, 2]).family.tubes.map(it => it.made is not none)
    == [false, true, true, false]
}

test "no edit changes a ticked tube's parent, concentration or least volume" {
  plan = with_ticks(branches(), [1, 2, 3])
  expect with_edit(plan, 2, it => it.concentration += 1) fails :already_made(Tube { name: "B", .. })
  expect with_edit(plan, 2, it => it.at_least = 1) fails :already_made(Tube { name: "B", .. })
  expect edits.move(plan.family, 2, 3) fails :already_made(Tube { name: "B", .. })
  expect edits.remove(plan.family, 1) fails :already_made(Tube { name: "B", .. })
  expect edits.insert_above(plan.family, 2, Tube {
    id: 9,
    name: "N",
    concentration: molar("100 uM"),
  }) fails :already_made(Tube { name: "B", .. })
}

test "a new concentration above ticked tubes is refused for the first of them" {
  expect with_edit(
    with_ticks(branches(), [3, 1, 2]),
    stock,
    it => it.concentration *= 2,
  ) fails :already_made(Tube { name: "A", .. })

  plan = with_ticks(branches(), [3])
  expect with_edit(plan, stock, it => it.concentration *= 2) fails :already_made(Tube {
    name: "C",
    ..,
  })

  expect with_edit(plan, 1, it => it.concentration *= 2).family.tubes[1].concentration
    == molar("200 uM")
}

test "a ticked tube can still be renamed, asked for more, and moved among its siblings" {
  plan = with_ticks(branches(), [1, 2, 3])
  next = with_edit(plan, 1, it => (it.name, it.own_use, it.remainder) = ("Z", volume("2 mL"), 0))
  expect next.family.tubes[1].made == plan.family.tubes[1].made
  expect sketch(edits.move(next.family, 3, stock, before: 1)) == "S .C .Z ..B"
}

test "a saved plan has its made tubes, and isn't read if one has been tampered with" {
  plan = with_ticks(ann_and_bo(), [1, 2])
  text = json.encode(plan)
  expect json.try_decode<Plan>(text) == plan
  for (was, now) in [(`"parent":2`, `"parent":1`), (`"transfer":18000000`, `"transfer":18500000`)] {
    expect json.try_decode<Plan>(text.replace(was, now)) is none
  }
}

fn remade(plan: Plan, at: Size) -> Plan { Plan { ..plan, family: make_again(plan.family, at) } }

fn unticked(plan: Plan, at: Size) -> Plan { Plan { ..plan, family: untick(plan.family, at) } }

fn without(plan: Plan, at: Size) -> Plan { Plan { ..plan, family: edits.remove(plan.family, at) } }

test "unticking gives the transfer back, but not while a tube that drew from it is ticked" {
  plan = with_ticks(ann_and_bo(), [1, 2])
  expect untick(plan.family, 1) fails :already_made(Tube { name: "Bo", .. })
  expect unticked(unticked(plan, 2), 1) == ann_and_bo()
  expect unticked(remade(plan, 2), 1) == ann_and_bo()
}

test "what a discarded tube gave to others never counts for or against the new one" {
  twice = with_ticks(remade(with_ticks(with_need(ann_and_bo(), 1, "1062"), [1, 2]), 1), [1])
  expect worksheet.steps_for(twice)[1].spare() == volume("18")
  expect worksheet.steps_for(without(twice, 2))[1].spare() == volume("18")
  expect worksheet.steps_for(remade(twice, 2))[1].spare() == 0
  expect worksheet.steps_for(unticked(twice, 2))[1].spare() == 0
  expect unticked(twice, 1).family.tubes[2].made is not none
}

test "a ticked tube fixes the concentrations above it, even through one that's being made again" {
  plan = remade(with_ticks(branches(), [1, 2]), 1)
  for at in [stock, 1] {
    expect with_edit(plan, at, it => it.concentration *= 2) fails :already_made(Tube {
      name: "B",
      ..,
    })
  }

  expect sketch(edits.move(plan.family, 1, 3)) == "S .C ..A ...B"
}

test "there's something to forget while a tube is made or a transfer is taken" {
  ticked = with_ticks(ann_and_bo(), [1])
  expect is_clear(ann_and_bo().family)
  for plan in [ticked, remade(ticked, 1)] {
    expect not is_clear(plan.family) and cleared(plan) == ann_and_bo()
  }
}

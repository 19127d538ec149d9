import ./helpers { ann_and_bo, plan_from, troubles, volume, with_need, with_ticks, with_tube }
import ./plan { Plan }
import ./worksheet

fn spare_of(plan: Plan, at: Size) -> Int { worksheet.steps_for(plan)[at].spare() }

test "a ticked tube doesn't grow for a late request, and is short by just what it lacks" {
  plan = with_ticks(ann_and_bo(), [1])
  expect spare_of(plan, 1) == volume("62")
  late = with_tube(plan, 1, "Cy, 10 uM, 980")
  expect worksheet.steps_for(late)[0].recipe.make == volume("130")
  expect troubles(late)
    == ["Ann, Runs short: Ann is 38 µL short.", "Cy, Parent runs out: Ann is 38 µL short."]
}

test "a tube that holds just what it needs isn't short" {
  plan = with_ticks(ann_and_bo(), [1])
  expect troubles(with_need(plan, 1, "1062")) == []
  expect troubles(with_need(plan, 1, "1062.001"))
    == ["Ann, Runs short: Ann is 1 nL short.", "Bo, Parent runs out: Ann is 1 nL short."]
}

test "a ticked tube holds what was poured in, which may be more than is listed" {
  plan = plan_from(["S, 3 mM", "  A, 7 uM, 4 mL"])
  expect spare_of(plan, 1) == volume("50") and spare_of(with_ticks(plan, [1]), 1) == volume("59.57")
}

test "every child after the first that doesn't fit is flagged, unless it's already served" {
  var plan = with_ticks(ann_and_bo(), [1])
  for line in ["Cy, 10 uM, 980", "Di, 10 uM, 80", "Ed, 10 uM, 180"] {
    plan = with_tube(plan, 1, line)
  }

  // Ann has 80 µL for children, and Ed has had 20. Bo takes 18, and Di's 10 would still fit.
  expect troubles(with_ticks(plan, [5])) == [
    "Ann, Runs short: Ann is 68 µL short.",
    "Cy, Parent runs out: Ann is 68 µL short.",
    "Di, Parent runs out: Ann is 68 µL short.",
  ]

  // Cy's tick puts it ahead of Bo.
  expect troubles(with_ticks(plan, [3])).size == 4
}

test "a child that fits exactly isn't flagged for those after it" {
  plan = with_tube(with_need(with_ticks(ann_and_bo(), [1]), 1, "1062"), 1, "Cy, 10 uM, 180")
  expect troubles(plan)
    == ["Ann, Runs short: Ann is 20 µL short.", "Cy, Parent runs out: Ann is 20 µL short."]
}

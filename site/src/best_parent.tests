import random
import ./helpers {
  disturb, draw_series, molar, plan_from, sketch, std_series, volume, volumes_of, with_edit,
  with_need,
}
import ./request_entries { read_list, read_request }

test "a weak tube is made from a stronger one that's later in the list" {
  list = read_list("Weak, 1 uM, 180\nStrong, 20 uM, 900", :molar)
  expect sketch(add_list(plan_from(["S, 1 mM"]), list)) == "S .Strong ..Weak"
}

test "a new tube isn't moved to a better parent if that makes a short stock shorter" {
  // B takes 1 µL of the stock's 521. Made from A, it would take A to 1.1 mL, and the stock to 570
  // µL.
  plan = plan_from(["S, 1 mM", "  A, 500 uM, 980"])
  request = read_request("B", "1 uM", "980", :molar)
  for (on_hand, outline) in [("400", "S .A .B"), ("569", "S .A .B"), ("570", "S .A ..B")] {
    expect sketch(add_anywhere(Plan { ..plan, stock_on_hand: volume(on_hand) }, request)) == outline
  }

  expect sketch(add_anywhere(plan, request)) == "S .A ..B"
}

test "Best parent may use a series' spare, but doesn't change its volumes" {
  // Std 1 has 30 µL to spare. Std 2 has none, and Bo would be most exact with 19.6 µL of it.
  plan = with_need(std_series(2, "450", "2", "500"), 2, "980")
  request = read_request("Bo", "1 uM", "960", :molar)
  family = add_anywhere(plan, request)
  expect sketch(family) == "Dye .Std 1 ..Std 2 ..Bo"
  expect volumes_of(Plan { ..plan, family })[..2] == volumes_of(plan)

  // With no spare in either, it takes a suggestion to move Bo.
  full = Plan { ..plan, family: add_anywhere(with_need(plan, 1, "480"), request) }
  expect sketch(full.family) == "Dye .Std 1 ..Std 2 .Bo"
  expect sketch(remedies.fix_all(full)) == "Dye .Std 1 ..Std 2 ...Bo"
}

test "Best parent may use a grown tube's spare, and may grow a tube that has left its series" {
  // Std 2 has grown to 1.1 mL, with 79 µL to spare, and Std 1 to 1.1 mL, with 80 µL.
  plan = with_need(std_series(2, "450", "2", "500"), 2, "1001")
  request = read_request("Bo", "1 uM", "960", :molar)
  family = add_anywhere(plan, request)
  expect sketch(family) == "Dye .Std 1 ..Std 2 ...Bo"
  expect volumes_of(Plan { ..plan, family })[..2] == volumes_of(plan)

  // Std 1 makes just the 970 µL that it needs, and Std 2 has nothing spare.
  left = with_edit(with_need(std_series(2, "450", "2", "500"), 2, "980"), 1, it => it.at_least = 0)
  grown = Plan { ..left, family: add_anywhere(left, request) }
  expect volumes_of(grown)[..2] == ["980 µL = 882 µL + 98 µL", "1 mL = 500 µL + 500 µL"]
}

test "no pasted list changes a series' volumes, whatever has been done to it" (seed: u32) {
  set_time_limit(120s)
  var rng = random.new(seed)
  added = draw_series(edit rng)
  plan = disturb(added, edit rng)
  list = List.filled_by(1 + rng.below(3), i => Request {
    name: "New {i}",
    concentration: molar(["10 uM", "3 uM", "1 uM", "100 nM"][rng.below(4)]),
    own_use: volume(["30", "160", "980"][rng.below(3)]),
  })

  family = add_list(plan, list)
  (before, after) = (volumes_of(plan), volumes_of(Plan { ..plan, family }))
  for at, tube in plan.family.tubes {
    if not tube.name.starts_with("Std") or tube.at_least == 0 { continue }
    now = family.position_of(tube.id) else panic("no tube is removed")
    expect after[now - 1] == before[at - 1]
  }
}

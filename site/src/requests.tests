import random
import ./helpers {
  disturb, draw_series, draw_started_plan, std_series, molar, plan_from, sketch, volume, volumes_of,
  with_edit, with_need,
}

fn series_of(first: Str, factor: Str, count: Str) -> List<Text> {
  read_series(read_request("S", first, "", :molar), factor, count)
    .map(it => units.concentration_text(it.concentration, :molar))
}

test "a list is read from commas or from a spreadsheet's tabs" {
  expect read_list("A, 1 uM, 2 mL\r\n\r\nB, left\t5nM\t\n", :molar) == [
    Request { name: "A", concentration: molar("1 uM"), own_use: volume("2000") },
    Request { name: "B, left", concentration: molar("5 nM"), own_use: 0 },
  ]
}

test "a list with a bad line is refused, and the line is named" {
  expect read_list("A, 1 uM, 5\n\nB, 1 uM, 1,500", :molar) fails Unreadable {
    reason: "Line 3: Give a name, a concentration and a volume, and no more.",
  }

  expect read_list(" \n", :molar) fails Unreadable { reason: "List at least one tube." }
}

test "a weak tube is made from a stronger one that's later in the list" {
  list = read_list("Weak, 1 uM, 180\nStrong, 20 uM, 900", :molar)
  expect sketch(add_list(plan_from(["S, 1 mM"]), list)) == "S .Strong ..Weak"
}

test "a series is rounded to four digits, without drifting" {
  expect series_of("100 uM", "2", "7")[4..] == ["6.25 µM", "3.125 µM", "1.563 µM"]
  expect series_of("9 uM", "3", "5") == ["9 µM", "3 µM", "1 µM", "333.3 nM", "111.1 nM"]
}

test "a series that makes no sense is refused" {
  for (factor, count) in [
    ("1", "3"), ("0.5", "3"), ("nan", "3"), ("", "3"), ("2", "1"), ("2", "200"), ("1000", "9"),
  ] {
    expect series_of("1 mM", factor, count) fails Unreadable { .. }
  }
}

test "a new tube isn't moved to a better parent if that makes a short stock shorter" {
  // B takes 1 µL of the stock's 521. Made from A, it would take A to 1.1 mL, and the stock to 570
  // µL.
  plan = plan_from(["S, 1 mM", "  A, 500 uM, 980"])
  request = read_request("B", "1 uM", "980", :molar)
  for (on_hand, outline) in [("400", "S .A .B"), ("569", "S .A .B"), ("570", "S .A ..B")] {
    expect sketch(add_anywhere(Plan { ..plan, stock_on_hand: volume(on_hand) }, request)) == outline
  }

  expect sketch(add_anywhere(plan, request)) == "S .A ..B"
}

fn refusal_of(
  count: Int,
  own_use: Str,
  factor: Str,
  transfer: Str,
  first: Str = "100 uM",
) -> Text? {
  _ = std_series(count, own_use, factor, transfer, first: first) catch Unreadable(it) {
    return it.reason
  }

  none
}

test "one Transfer goes all the way down, however long or weak the series is" {
  expect volumes_of(std_series(199, "20", "1.1", "500"))[1..]
    == List.filled(198, "550 µL = 50 µL + 500 µL")
  expect volumes_of(std_series(5, "150", "2", "199.9", first: "977 fM"))[1..]
    == List.filled(4, "399.8 µL = 199.9 µL + 199.9 µL")
  expect volumes_of(std_series(9, "150", "3.1623", "200"))[1..]
    == List.filled(8, "632.46 µL = 433 µL + 200 µL")
}

test "a first tube that's as strong as its parent gets no diluent" {
  expect volumes_of(std_series(2, "", "2", "200", first: "1 mM"))
    == ["400 µL = 0 µL + 400 µL", "400 µL = 200 µL + 200 µL"]
}

test "a Transfer may make tubes of 10 L, and no more" {
  expect volumes_of(std_series(2, "150", "2", "5 L"))[1] == "10 L = 5 L + 5 L"
  for (factor, transfer) in [("2", "5.01 L"), ("1000000", "10 L")] {
    expect refusal_of(2, "150", factor, transfer) == "That Transfer would make tubes of over 10 L."
  }
}

test "a Transfer is refused just if a tube wouldn't hold enough" {
  // Each tube passes on 125 µL, and keeps 20.
  expect volumes_of(std_series(3, "230", "3", "125"))[1..]
    == List.filled(2, "375 µL = 250 µL + 125 µL")
  for count in [2, 3] {
    expect refusal_of(count, "230.001", "3", "125")
      == "Tubes of 375 µL are too small for the Volume of each, the Transfer and the unusable remainder. Use a larger Transfer."
  }
}

test "a Transfer is refused if a tube would be off its label" {
  // Half of 25 fM would be labeled 13 fM.
  expect refusal_of(3, "150", "2", "200", first: "100 fM") is none
  expect refusal_of(4, "150", "2", "200", first: "100 fM")
    == "Tube 4 would be too weak for this page to label to within 1%."
}

test "a series has one setting, wherever it's added and whatever the lab has" (seed: u32) {
  set_time_limit(120s)
  var rng = random.new(seed)
  plan = draw_started_plan(seed, 6)
  parents = plan.family.tubes.filter(it => it.concentration >= molar("70 uM"))
  parent = plan.family.position_of(parents[rng.below(parents.size)].id) else panic("it's listed")
  (tenths, count) = (11 + rng.below(90), 2 + rng.below(6))
  factor = units.decimal_text(tenths, 1)
  transfer = (1 + rng.below(1999)) * 10.pow(4 + rng.below(4))
  make = transfer * tenths / 10
  request = Request { name: "Std", concentration: molar("70 uM"), own_use: rng.below(make) }

  setting = read_setting(volume_text(transfer), factor)
  family = add_series_with_setting(
    plan,
    parent,
    read_series(request, factor, "{count}"),
    setting,
  ) catch _ {
    expect plan.kit.vessels.any(it => request.own_use + transfer + it.remainder > make)
    return
  }

  row = worksheet.steps_for(Plan { ..plan, family }).filter(it => it.tube.name.starts_with("Std"))
  expect row.size == count and row[0].source == parent
  expect row.all(it => it.recipe.make == make and it.spare() >= 0)
  for step in row[1..] {
    expect step.recipe.mix.transfer == transfer
    expect step.recipe.mix.diluent == rounding.dial_up(make - transfer)
  }
}

test "Best parent may use a series' spare, but doesn't change its volumes" {
  // Std 1 has 30 µL to spare. Std 2 has none, and Bo would be most exact with 19.6 µL of it.
  plan = with_need(std_series(2, "450", "2", "500"), 2, "980")
  request = read_request("Bo", "1 uM", "960", :molar)
  family = add_anywhere(plan, request)
  expect sketch(family) == "Dye .Std 1 ..Std 2 ..Bo"
  expect volumes_of(Plan { ..plan, family })[..2] == volumes_of(plan)

  // With no spare in either, it takes a suggestion to move Bo.
  full = Plan { ..plan, family: add_anywhere(with_need(plan, 1, "480"), request) }
  expect sketch(full.family) == "Dye .Std 1 ..Std 2 .Bo"
  expect sketch(remedies.fix_all(full)) == "Dye .Std 1 ..Std 2 ...Bo"
}

test "Best parent may use a grown tube's spare, and may grow a tube that has left its series" {
  // Std 2 has grown to 1.1 mL, with 79 µL to spare, and Std 1 to 1.1 mL, with 80 µL.
  plan = with_need(std_series(2, "450", "2", "500"), 2, "1001")
  request = read_request("Bo", "1 uM", "960", :molar)
  family = add_anywhere(plan, request)
  expect sketch(family) == "Dye .Std 1 ..Std 2 ...Bo"
  expect volumes_of(Plan { ..plan, family })[..2] == volumes_of(plan)

  // Std 1 makes just the 970 µL that it needs, and Std 2 has nothing spare.
  left = with_edit(with_need(std_series(2, "450", "2", "500"), 2, "980"), 1, it => it.at_least = 0)
  grown = Plan { ..left, family: add_anywhere(left, request) }
  expect volumes_of(grown)[..2] == ["980 µL = 882 µL + 98 µL", "1 mL = 500 µL + 500 µL"]
}

test "no pasted list changes a series' volumes, whatever has been done to it" (seed: u32) {
  set_time_limit(120s)
  var rng = random.new(seed)
  added = draw_series(edit rng)
  plan = disturb(added, edit rng)
  list = List.filled_by(1 + rng.below(3), i => Request {
    name: "New {i}",
    concentration: molar(["10 uM", "3 uM", "1 uM", "100 nM"][rng.below(4)]),
    own_use: volume(["30", "160", "980"][rng.below(3)]),
  })

  family = add_list(plan, list)
  (before, after) = (volumes_of(plan), volumes_of(Plan { ..plan, family }))
  for at, tube in plan.family.tubes {
    if not tube.name.starts_with("Std") or tube.at_least == 0 { continue }
    now = family.position_of(tube.id) else panic("no tube is removed")
    expect after[now - 1] == before[at - 1]
  }
}

test "a comma in a line's first number isn't taken for the end of a name" {
  for line in ["0,5 uM, 200", "1,500 nM, 200", "1,50 uM,200", " 0,5 uM, 200", "0,5 uM"] {
    expect read_list("Ann, 50 uM, 200\n{line}", :molar) fails Unreadable {
      reason: "Line 2: Use a point for decimals, or a space after the comma if that was a name.",
    }
  }
}

test "any other name may come before a comma" {
  for (line, name, strength) in [
    ("1, 50 uM, 200", "1", "50 uM"),
    ("1\t50 uM\t200", "1", "50 uM"),
    ("1,5\t50 uM\t200", "1,5", "50 uM"),
    ("A1,50 uM,200", "A1", "50 uM"),
    (",50 uM,200", "", "50 uM"),
    ("Ann 0,5 uM, 200", "Ann 0", "5 uM"),
  ] {
    expect read_list(line, :molar)
      == [Request { name, concentration: molar(strength), own_use: volume("200") }]
  }
}

// A number as people write it, with this between two runs of digits.
table Mark | text: Str {
  nothing  | ""
  point    | "."
  comma    | ","
}

data Numeral { before: u16, mark: Mark, after: u8 } where after > 0

fn Numeral.text(self) -> Text { "{@before}{@mark.text}{@after}" }

test "a pasted line is read just as it was meant, and is refused if a number has a comma" (
  strength: Numeral,
  need: Numeral,
) {
  (name, gap) = (each("", "Ann", "A1", "12"), each(", ", ",", "\t"))
  (strength_text, need_text) = ("{strength.text()} nM", "{need.text()} nL")
  line = [name, strength_text, need_text].filter(it => not it.is_empty()).join(gap)

  // Nobody could tell "12,5 nM" from a number.
  is_unclear = name.is_empty() or (name == "12" and gap == ",")
  if is_unclear or strength.mark == :comma or need.mark == :comma {
    expect read_list(line, :molar) fails Unreadable { .. }
  } else {
    expect read_list(line, :molar)
      == [Request { name, concentration: molar(strength_text), own_use: volume(need_text) }]
  }
}

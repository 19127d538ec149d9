import ./helpers { molar, plan_from, sketch, volume }

fn series_of(first: Str, factor: Str, count: Str) -> List<Text> {
  read_series(read_request("S", first, "", :molar), factor, count)
    .map(it => units.concentration_text(it.concentration, :molar))
}

test "a list is read from commas or from a spreadsheet's tabs" {
  expect read_list("A, 1 uM, 2 mL\r\n\r\nB, left\t5nM\t\n", :molar) == [
    Request { name: "A", concentration: molar("1 uM"), own_use: volume("2000") },
    Request { name: "B, left", concentration: molar("5 nM"), own_use: 0 },
  ]
}

test "a list with a bad line is refused, and the line is named" {
  expect read_list("A, 1 uM, 5\n\nB, 1 uM, 1,500", :molar) fails Unreadable {
    reason: "Line 3: Give a name, a concentration and a volume, and no more.",
  }

  expect read_list(" \n", :molar) fails Unreadable { reason: "List at least one tube." }
}

test "a weak tube is made from a stronger one that's later in the list" {
  list = read_list("Weak, 1 uM, 180\nStrong, 20 uM, 900", :molar)
  expect sketch(add_list(plan_from(["S, 1 mM"]), list)) == "S .Strong ..Weak"
}

test "a series is rounded to four digits, without drifting" {
  expect series_of("100 uM", "2", "7")[4..] == ["6.25 µM", "3.125 µM", "1.563 µM"]
  expect series_of("9 uM", "3", "5") == ["9 µM", "3 µM", "1 µM", "333.3 nM", "111.1 nM"]
}

test "a series that makes no sense is refused" {
  for (factor, count) in [
    ("1", "3"), ("0.5", "3"), ("nan", "3"), ("", "3"), ("2", "1"), ("2", "200"), ("1000", "9"),
  ] {
    expect series_of("1 mM", factor, count) fails Unreadable { .. }
  }
}

test "a new tube isn't moved to a better parent if that makes a short stock shorter" {
  // B takes 1 µL of the stock's 521. Made from A, it would take A to 1.1 mL, and the stock to 570
  // µL.
  plan = plan_from(["S, 1 mM", "  A, 500 uM, 980"])
  request = read_request("B", "1 uM", "980", :molar)
  for (on_hand, outline) in [("400", "S .A .B"), ("569", "S .A .B"), ("570", "S .A ..B")] {
    expect sketch(add_anywhere(Plan { ..plan, stock_on_hand: volume(on_hand) }, request)) == outline
  }

  expect sketch(add_anywhere(plan, request)) == "S .A ..B"
}

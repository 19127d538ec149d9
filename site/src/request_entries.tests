import ./helpers { molar, volume }

test "a list is read from commas or from a spreadsheet's tabs" {
  expect read_list("A, 1 uM, 2 mL\r\n\r\nB, left\t5nM\t\n", :molar) == [
    Request { name: "A", concentration: molar("1 uM"), own_use: volume("2000") },
    Request { name: "B, left", concentration: molar("5 nM"), own_use: 0 },
  ]
}

test "a list with a bad line is refused, and the line is named" {
  expect read_list("A, 1 uM, 5\n\nB, 1 uM, 1,500", :molar) fails Unreadable {
    reason: "Line 3: Give a name, a concentration and a volume, and no more.",
  }

  expect read_list(" \n", :molar) fails Unreadable { reason: "List at least one tube." }
}

test "a comma in a line's first number isn't taken for the end of a name" {
  for line in ["0,5 uM, 200", "1,500 nM, 200", "1,50 uM,200", " 0,5 uM, 200", "0,5 uM"] {
    expect read_list("Ann, 50 uM, 200\n{line}", :molar) fails Unreadable {
      reason: "Line 2: Use a point for decimals, or a space after the comma if that was a name.",
    }
  }
}

test "any other name may come before a comma" {
  for (line, name, strength) in [
    ("1, 50 uM, 200", "1", "50 uM"),
    ("1\t50 uM\t200", "1", "50 uM"),
    ("1,5\t50 uM\t200", "1,5", "50 uM"),
    ("A1,50 uM,200", "A1", "50 uM"),
    (",50 uM,200", "", "50 uM"),
    ("Ann 0,5 uM, 200", "Ann 0", "5 uM"),
  ] {
    expect read_list(line, :molar)
      == [Request { name, concentration: molar(strength), own_use: volume("200") }]
  }
}

// A number as people write it, with this between two runs of digits.
table Mark | text: Str {
  nothing  | ""
  point    | "."
  comma    | ","
}

data Numeral { before: u16, mark: Mark, after: u8 } where after > 0

fn Numeral.text(self) -> Text { "{@before}{@mark.text}{@after}" }

test "a pasted line is read just as it was meant, and is refused if a number has a comma" (
  strength: Numeral,
  need: Numeral,
) {
  (name, gap) = (each("", "Ann", "A1", "12"), each(", ", ",", "\t"))
  (strength_text, need_text) = ("{strength.text()} nM", "{need.text()} nL")
  line = [name, strength_text, need_text].filter(it => not it.is_empty()).join(gap)

  // Nobody could tell "12,5 nM" from a number.
  is_unclear = name.is_empty() or (name == "12" and gap == ",")
  if is_unclear or strength.mark == :comma or need.mark == :comma {
    expect read_list(line, :molar) fails Unreadable { .. }
  } else {
    expect read_list(line, :molar)
      == [Request { name, concentration: molar(strength_text), own_use: volume(need_text) }]
  }
}

fn series_of(first: Str, factor: Str, count: Str) -> List<Text> {
  read_series(read_request("S", first, "", :molar), factor, count)
    .map(it => units.concentration_text(it.concentration, :molar))
}

test "a series is rounded to four digits, without drifting" {
  expect series_of("100 uM", "2", "7")[4..] == ["6.25 µM", "3.125 µM", "1.563 µM"]
  expect series_of("9 uM", "3", "5") == ["9 µM", "3 µM", "1 µM", "333.3 nM", "111.1 nM"]
}

test "a series that makes no sense is refused" {
  for (factor, count) in [
    ("1", "3"), ("0.5", "3"), ("nan", "3"), ("", "3"), ("2", "1"), ("2", "200"), ("1000", "9"),
  ] {
    expect series_of("1 mM", factor, count) fails Unreadable { .. }
  }
}

test "a volume is read in any of its usual spellings" {
  for text in ["250", "250uL", " 250 µl ", "250 μL", "0.25 mL", ".25ml", "250000 nL", "250."] {
    expect read_volume(text) == 250_000_000
  }

  expect read_volume("0") == 0
  expect read_volume("10 L") == 10_000_000_000_000
}

test "text that isn't plainly a volume is refused" {
  for text in ["", ".", "mL", "-5", "1,500", "1.2.3", "5 µM", "1e3", "10.1 L", "0.5 pL", "5 m"] {
    expect read_volume(text) fails Unreadable { .. }
  }

  expect read_volume("9".repeat(40)) fails Unreadable { reason: "A volume can be 10 L at most." }
}

test "a concentration is read on its plan's scale" {
  expect read_concentration("2.5 uM", :molar) == 2_500_000_000
  expect read_concentration("10 mm", :molar) == read_concentration("0.01 M", :molar)
  expect read_concentration("1 mg/ml", :mass) == 1000 * read_concentration("1 ug/mL", :mass)
  expect read_concentration("10000x", :times) == 10_000 * read_concentration("1×", :times)
  expect read_concentration("100 %", :percent) == 1000 * read_concentration("0.1%", :percent)
}

test "a concentration's unit is never guessed" {
  for text in ["10", "10 m", "10 mg/mL", "10 µL"] {
    expect read_concentration(text, :molar) fails Unreadable {
      reason: "Give the concentration in M, mM, µM, nM, pM or fM.",
    }
  }
}

test "a concentration that's out of range is refused" {
  for text in ["0 mM", "11 M", "0.1 fM"] {
    expect read_concentration(text, :molar) fails Unreadable { .. }
  }

  expect read_concentration("101%", :percent) fails Unreadable { .. }
}

test "a unit tells which scale it's on" {
  expect ["1 nM", "1 ng/mL", "1X", "1%"].map(text => read_scale(text)) == Scale.all
  expect read_scale("10") fails Unreadable { .. }
}

expect volume_text(0) == "0 µL"
expect volume_text(12) == "12 pL"
expect volume_text(52_000) == "52 nL"
expect volume_text(250_000) == "0.25 µL"
expect volume_text(1_099_000_000) == "1099 µL"
expect volume_text(1_100_000_000) == "1.1 mL"
expect volume_text(2_050_000_000_000) == "2.05 L"
expect concentration_text(500_000_000, :molar) == "500 nM"
expect concentration_text(1_000_000_000, :mass) == "1 µg/mL"
expect concentration_text(500_000_000, :times) == "0.5×"

test "a volume reads back as it was written" (volume: Volume) {
  expect read_volume(volume_text(volume)) == volume
}

test "a concentration reads back as it was written" (amount: Concentration, scale: Scale) {
  expect read_concentration(concentration_text(amount, scale), scale) == amount
}

test "any text is either read or refused" (text: Text, scale: Scale) {
  _ = read_volume(text) catch _ { 0 }
  _ = read_concentration(text, scale) catch _ { 1 }
}

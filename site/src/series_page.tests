// A series with one pipette setting, through the page.
import test_tabs { BrowserTab, css, role }
import ./page_helpers {
  add, column, downloaded, left_in, open_dye, open_text, outline_of, set, tube_row,
}

with test_tabs

// Starts from Dye alone, and asks for a series named Std.
fn ask_for_series(
  count: Str,
  own_use: Str,
  factor: Str,
  transfer: Str,
  first: Str = "100 uM",
) -> BrowserTab {
  tab = open_dye()
  tab.click("Add a series")
  expect tab.value("Transfer") == ""
  tab.type("Series name", "Std")
  tab.type("First concentration", first)
  tab.type("Number of tubes", count)
  tab.type("Volume of each", own_use)
  tab.type("Dilution factor", factor)
  tab.type("Transfer", transfer)
  tab.click("Add tubes")
  tab
}

fn eight_standards() -> BrowserTab { ask_for_series("8", "150", "2", "200") }

// Each step's diluent and transfer, as the download has them.
fn mixes(tab: BrowserTab) -> List<Text> {
  rows = downloaded(tab)
  tab.click("Plan")
  rows.map(row => "{row.under("Diluent")} + {row.under("Transfer")}")
}

fn standard_mixes(count: Int) -> List<Text> {
  ["360 µL + 40 µL"] + List.filled(count - 1, "200 µL + 200 µL")
}

test "a series with a Transfer has one setting, and is one step to undo" {
  set_time_limit(120s)
  tab = eight_standards()
  expect column(tab, "make") == ["60 µL"] + List<Text>.filled(8, "400 µL")
  expect mixes(tab) == standard_mixes(8) and column(tab, "flag") == []
  tab.click("Undo")
  expect outline_of(tab) == "Dye" and tab.is_disabled("Undo")
  tab.click("Redo")
  expect mixes(tab) == standard_mixes(8)
}

fn expect_threefold(tab: BrowserTab) {
  tab.click("Bench list")
  lines = tab.texts(css("tbody tr"))
  expect lines.size == 6 and lines[0].contains("405 µL P1000 45 µL P200 S Dye 450 µL")
  for i in 1..6 {
    expect lines[i].contains("300 µL P1000 150 µL P200 {i} Std {i} 450 µL")
  }

  expect mixes(tab) == ["405 µL + 45 µL"] + List<Text>.filled(5, "300 µL + 150 µL")
}

test "a series' volumes outlast a reload and a saved copy" {
  set_time_limit(120s)
  tab = ask_for_series("6", "200", "3", "0.15 mL")
  expect_threefold(tab)
  tab.reload()
  expect_threefold(tab)
  tab.click("Save a copy")
  saved = tab.downloads().last() else panic("it has just been saved")
  set(tab, "Std 6", "Make at least", "")
  open_text(tab, saved.text())
  expect_threefold(tab)
}

test "a series keeps its volumes through a new need, a new child and the loss of its last tube" {
  set_time_limit(120s)
  tab = eight_standards()
  set(tab, "Std 3", "Volume needed", "50")
  add(tab, "Bo", "10 uM", "160", from: "Std 1")
  tab.click(tube_row("Std 8"))
  tab.click("Remove tube")
  expect mixes(tab) == standard_mixes(7) + ["162 µL + 18 µL"]
  expect ["Std 1", "Std 3", "Std 7"].map(it => left_in(tab, it))
    == ["Spare 12 µL", "Spare 130 µL", "Spare 230 µL"]
}

test "one tube goes back to the usual volumes, as its panel says, and the others keep theirs" {
  set_time_limit(120s)
  tab = eight_standards()
  tab.click(tube_row("Std 8"))
  expect tab.value("Make at least") == "400 µL"
  expect tab.texts(css(".series-note"))
    == ["Its series set these volumes. Clear “Make at least” to make only what's needed."]
  set(tab, "Std 8", "Make at least", "")
  expect tab.count(css(".series-note")) == 0
  expect mixes(tab) == standard_mixes(7) + ["85 µL + 85 µL"]
}

test "a tube that's asked for more than its series makes still holds enough, and says why it grew" {
  set_time_limit(120s)
  tab = eight_standards()
  set(tab, "Std 8", "Volume needed", "400")
  expect tab.texts(css(".series-note"))
    == ["It needs more than the 400 µL that its series set, so its volumes have changed."]
  expect mixes(tab) == standard_mixes(7) + ["210 µL + 210 µL"]
}

test "a Transfer that can't be used is refused with a reason, and leaves nothing to undo" {
  set_time_limit(120s)
  tab = ask_for_series("8", "150", "2", "0")
  expect tab.texts(role(:alert)) == ["The Transfer has to be more than zero."]
  for (transfer, reason) in [
    ("200.5", "A pipette's dial can't show 200.5 µL. Try a Transfer of 201 µL."),
    ("6 L", "That Transfer would make tubes of over 10 L."),
    ("lots", "Write a number and a unit, such as 250 µL."),
    (
      "100",
      "Tubes of 200 µL are too small for the Volume of each, the Transfer and the unusable remainder. Use a larger Transfer.",
    ),
  ] {
    tab.type("Transfer", transfer)
    tab.click("Add tubes")
    expect tab.texts(role(:alert)) == [reason] and tab.count(role(:dialog)) == 1
  }

  tab.click("Cancel")
  expect outline_of(tab) == "Dye" and tab.is_disabled("Undo")
}

test "with Transfer blank, each tube makes only what's needed" {
  set_time_limit(120s)
  tab = ask_for_series("4", "150", "2", "")
  expect column(tab, "make")[1..] == ["320 µL", "300 µL", "260 µL", "170 µL"]
  expect column(tab, "transfer")[1..] == ["32 µL", "150 µL", "130 µL", "85 µL"]
}

test "a Transfer that no pipette can measure is added, and flagged" {
  set_time_limit(120s)
  tab = ask_for_series("2", "500", "1000", "1")
  expect mixes(tab) == ["900 µL + 100 µL", "999 µL + 1 µL"]
  expect column(tab, "name") == ["Dye", "Std 1", "Std 2 Transfer too small"]
}

// Each step's warnings, which have to be the same in the download, on paper and on the screen.
fn warnings(tab: BrowserTab) -> List<Text> {
  listed = downloaded(tab).map(row => row.under("Warnings"))
  for is_printing in [true, false] {
    tab.set_printing(is_printing)
    for i, it in listed {
      expect tab.texts(css("tbody tr:nth-child({i + 1}) .warnings")).join("") == it
    }
  }

  tab.click("Plan")
  listed
}

test "the bench list says which tubes have grown off their series' setting, and that's no flag" {
  set_time_limit(120s)
  off = "Off its series' setting of 200 µL into 200 µL of PBS."
  tab = ask_for_series("4", "150", "2", "200", first: "200 uM")
  set(tab, "Std 4", "Volume needed", "500")
  expect column(tab, "transfer")[2..] == ["200 µL", "215 µL", "260 µL"]
  expect warnings(tab) == ["", "", off, off]
  tab.reload()
  expect warnings(tab) == ["", "", off, off]
  expect tab.is_visible("Ready. Every volume is within a pipette's range.")

  set(tab, "Std 4", "Make at least", "")
  expect warnings(tab) == ["", "", off, ""]
  tab.click("Undo")
  set(tab, "Std 4", "Volume needed", "150")
  expect warnings(tab) == ["", "", "", ""]
}

test "the bench list says which tubes Fix all took off their setting, until they're ticked" {
  set_time_limit(120s)
  off = "Off its series' setting of 150 µL into 300 µL of PBS."
  tab = ask_for_series("6", "200", "3", "150")
  tab.click("Fix all")
  expect outline_of(tab) == "Dye .Std 1 ..Std 2 ...Std 3 ....Std 4 ...Std 5 ....Std 6"
  expect column(tab, "transfer")[5..] == ["16.67 µL", "199.9 µL"]
  expect warnings(tab) == ["", "", "", "", off, off]
  tab.click("Bench list")
  for number in [1, 2, 5] { tab.click("Made tube {number}") }
  expect warnings(tab) == ["", "", "", "", "", off]
}

test "Best parent and a pasted list leave a grown tube alone, so it can go back to its setting" {
  set_time_limit(120s)
  tab = ask_for_series("4", "150", "2", "200")
  set(tab, "Std 1", "Volume needed", "200")
  expect mixes(tab)[0] == "378 µL + 42 µL"
  expect warnings(tab)[0] == "Off its series' setting of 40 µL into 360 µL of PBS."

  add(tab, "Bo", "10 uM", "160", from: "Best parent")
  expect column(tab, "make")[1..5] == ["420 µL", "400 µL", "400 µL", "400 µL"]
  tab.click("Paste a list")
  tab.type("Tubes to add", "Cy, 10 uM, 160")
  tab.click("Add tubes")
  expect column(tab, "make")[1..5] == ["420 µL", "400 µL", "400 µL", "400 µL"]
  expect outline_of(tab) == "Dye .Std 1 ..Std 2 ...Std 3 ....Std 4 .....Bo .Cy"

  set(tab, "Std 1", "Volume needed", "150")
  expect mixes(tab)[..4] == standard_mixes(4) and warnings(tab)[..4] == ["", "", "", ""]
}

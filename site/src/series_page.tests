// A series with one pipette setting, through the page.
import json
import test_tabs { BrowserTab, css, role }
import ./page_helpers {
  add, column, downloaded, left_in, open_dye, open_text, outline_of, paste_list, press, set, ticked,
  toggle, tube_row,
}
import ./plan { Plan }

with test_tabs

const off_200 = "Off its series' setting of 200 µL into 200 µL of PBS."
const as_set = "Its series set these volumes. Clear “Make at least” to make only what's needed."

// Starts from Dye alone, and asks for a series named Std.
fn ask_for_series(
  count: Str,
  own_use: Str,
  factor: Str,
  transfer: Str,
  first: Str = "100 uM",
) -> BrowserTab {
  tab = open_dye()
  tab.click("Add a series")
  expect tab.value("Transfer") == ""
  tab.type("Series name", "Std")
  tab.type("First concentration", first)
  tab.type("Number of tubes", count)
  tab.type("Volume of each", own_use)
  tab.type("Dilution factor", factor)
  tab.type("Transfer", transfer)
  tab.click("Add tubes")
  tab
}

fn eight_standards() -> BrowserTab { ask_for_series("8", "150", "2", "200") }

// Each step's diluent and transfer, as the download has them.
fn mixes(tab: BrowserTab) -> List<Text> {
  rows = downloaded(tab)
  tab.click("Plan")
  rows.map(row => "{row.under("Diluent")} + {row.under("Transfer")}")
}

fn standard_mixes(count: Int) -> List<Text> {
  ["360 µL + 40 µL"] + List.filled(count - 1, "200 µL + 200 µL")
}

test "a series with a Transfer has one setting, and is one step to undo" {
  set_time_limit(120s)
  tab = eight_standards()
  expect column(tab, "make") == ["60 µL"] + List<Text>.filled(8, "400 µL")
  expect mixes(tab) == standard_mixes(8) and column(tab, "flag") == []
  tab.click("Undo")
  expect outline_of(tab) == "Dye" and tab.is_disabled("Undo")
  tab.click("Redo")
  expect mixes(tab) == standard_mixes(8)
}

fn expect_threefold(tab: BrowserTab) {
  tab.click("Bench list")
  lines = tab.texts(css("tbody tr"))
  expect lines.size == 6 and lines[0].contains("405 µL P1000 45 µL P200 S Dye 450 µL")
  for i in 1..6 {
    expect lines[i].contains("300 µL P1000 150 µL P200 {i} Std {i} 450 µL")
  }

  expect mixes(tab) == ["405 µL + 45 µL"] + List<Text>.filled(5, "300 µL + 150 µL")
}

test "a series' volumes outlast a reload and a saved copy" {
  set_time_limit(120s)
  tab = ask_for_series("6", "200", "3", "0.15 mL")
  expect_threefold(tab)
  tab.reload()
  expect_threefold(tab)
  tab.click("Save a copy")
  saved = tab.downloads().last() else panic("it has just been saved")
  set(tab, "Std 6", "Make at least", "")
  open_text(tab, saved.text())
  expect_threefold(tab)
}

test "a series keeps its volumes through a new need, a new child and the loss of its last tube" {
  set_time_limit(120s)
  tab = eight_standards()
  set(tab, "Std 3", "Volume needed", "50")
  add(tab, "Bo", "10 uM", "160", from: "Std 1")
  tab.click(tube_row("Std 8"))
  tab.click("Remove tube")
  expect mixes(tab) == standard_mixes(7) + ["162 µL + 18 µL"]
  expect ["Std 1", "Std 3", "Std 7"].map(it => left_in(tab, it))
    == ["Spare 12 µL", "Spare 130 µL", "Spare 230 µL"]
}

test "one tube goes back to the usual volumes, as its panel says, and the others keep theirs" {
  set_time_limit(120s)
  tab = eight_standards()
  tab.click(tube_row("Std 8"))
  expect tab.value("Make at least") == "400 µL"
  expect tab.texts(css(".series-note")) == [as_set]
  set(tab, "Std 8", "Make at least", "")
  expect tab.count(css(".series-note")) == 0
  expect mixes(tab) == standard_mixes(7) + ["85 µL + 85 µL"]
}

test "a tube that's asked for more than its series makes still holds enough, and says why it grew" {
  set_time_limit(120s)
  tab = eight_standards()
  set(tab, "Std 8", "Volume needed", "400")
  expect tab.texts(css(".series-note"))
    == ["It needs more than the 400 µL that its series set, so its volumes have changed."]
  expect mixes(tab) == standard_mixes(7) + ["210 µL + 210 µL"]
}

test "a Transfer that can't be used is refused with a reason, and leaves nothing to undo" {
  set_time_limit(120s)
  tab = ask_for_series("8", "150", "2", "0")
  expect tab.texts(role(:alert)) == ["The Transfer has to be more than zero."]
  for (transfer, reason) in [
    ("200.5", "A pipette's dial can't show 200.5 µL. Try a Transfer of 201 µL."),
    ("6 L", "That Transfer would make tubes of over 10 L."),
    ("lots", "Write a number and a unit, such as 250 µL."),
    (
      "100",
      "Tubes of 200 µL are too small for the Volume of each, the Transfer and the unusable remainder. Use a larger Transfer.",
    ),
  ] {
    tab.type("Transfer", transfer)
    tab.click("Add tubes")
    expect tab.texts(role(:alert)) == [reason] and tab.count(role(:dialog)) == 1
  }

  tab.click("Cancel")
  expect outline_of(tab) == "Dye" and tab.is_disabled("Undo")
}

test "with Transfer blank, each tube makes only what's needed" {
  set_time_limit(120s)
  tab = ask_for_series("4", "150", "2", "")
  expect column(tab, "make")[1..] == ["320 µL", "300 µL", "260 µL", "170 µL"]
  expect column(tab, "transfer")[1..] == ["32 µL", "150 µL", "130 µL", "85 µL"]
}

test "a Transfer that no pipette can measure is added, and flagged" {
  set_time_limit(120s)
  tab = ask_for_series("2", "500", "1000", "1")
  expect mixes(tab) == ["900 µL + 100 µL", "999 µL + 1 µL"]
  expect column(tab, "name") == ["Dye", "Std 1", "Std 2 Transfer too small"]
}

// Each step's warnings, which have to be the same in the download, on paper and on the screen.
fn warnings(tab: BrowserTab) -> List<Text> {
  listed = downloaded(tab).map(row => row.under("Warnings"))
  for is_printing in [true, false] {
    tab.set_printing(is_printing)
    for i, it in listed {
      expect tab.texts(css("tbody tr:nth-child({i + 1}) .warnings")).join("") == it
    }
  }

  tab.click("Plan")
  listed
}

test "the bench list says which tubes have grown off their series' setting, and that's no flag" {
  set_time_limit(120s)
  tab = ask_for_series("4", "150", "2", "200", first: "200 uM")
  set(tab, "Std 4", "Volume needed", "500")
  expect column(tab, "transfer")[2..] == ["200 µL", "215 µL", "260 µL"]
  expect warnings(tab) == ["", "", off_200, off_200]
  tab.reload()
  expect warnings(tab) == ["", "", off_200, off_200]
  expect tab.is_visible("Ready. Every volume is within a pipette's range.")

  set(tab, "Std 4", "Make at least", "")
  expect warnings(tab) == ["", "", off_200, ""]
  tab.click("Undo")
  set(tab, "Std 4", "Volume needed", "150")
  expect warnings(tab) == ["", "", "", ""]
}

test "the bench list says which tubes Fix all took off their setting, until they're ticked" {
  set_time_limit(120s)
  off = "Off its series' setting of 150 µL into 300 µL of PBS."
  tab = ask_for_series("6", "200", "3", "150")
  tab.click("Fix all")
  expect outline_of(tab) == "Dye .Std 1 ..Std 2 ...Std 3 ....Std 4 ...Std 5 ....Std 6"
  expect column(tab, "transfer")[5..] == ["16.67 µL", "199.9 µL"]
  expect warnings(tab) == ["", "", "", "", off, off]
  tab.click("Bench list")
  for number in [1, 2, 5] { tab.click("Made tube {number}") }
  expect warnings(tab) == ["", "", "", "", "", off]
}

test "Best parent and a pasted list leave a grown tube alone, so it can go back to its setting" {
  set_time_limit(120s)
  tab = ask_for_series("4", "150", "2", "200")
  set(tab, "Std 1", "Volume needed", "200")
  expect mixes(tab)[0] == "378 µL + 42 µL"
  expect warnings(tab)[0] == "Off its series' setting of 40 µL into 360 µL of PBS."

  add(tab, "Bo", "10 uM", "160", from: "Best parent")
  expect column(tab, "make")[1..5] == ["420 µL", "400 µL", "400 µL", "400 µL"]
  paste_list(tab, "Cy, 10 uM, 160")
  expect column(tab, "make")[1..5] == ["420 µL", "400 µL", "400 µL", "400 µL"]
  expect outline_of(tab) == "Dye .Std 1 ..Std 2 ...Std 3 ....Std 4 .....Bo .Cy"

  set(tab, "Std 1", "Volume needed", "150")
  expect mixes(tab)[..4] == standard_mixes(4) and warnings(tab)[..4] == ["", "", "", ""]
}

fn panel_mentions_series(tab: BrowserTab, tube: Str) -> Bool {
  tab.click(tube_row(tube))
  tab.has_text(css(".inspector"), "series")
}

test "filling in Make at least puts a tube back in its series, on its setting or off it" {
  set_time_limit(120s)
  tab = ask_for_series("4", "150", "2", "200")
  set(tab, "Std 4", "Make at least", "")
  set(tab, "Std 4", "Make at least", "400")
  expect mixes(tab) == standard_mixes(4) and warnings(tab) == ["", "", "", ""]
  expect panel_mentions_series(tab, "Std 4") and tab.texts(css(".series-note")) == [as_set]

  set(tab, "Std 4", "Make at least", "440")
  expect mixes(tab) == standard_mixes(3) + ["220 µL + 220 µL"]
  expect warnings(tab) == ["", "", "", off_200] and not panel_mentions_series(tab, "Std 4")
}

test "a new concentration takes a tube and its child off their setting, until it's put back" {
  set_time_limit(120s)
  tab = ask_for_series("4", "150", "2", "200")
  set(tab, "Std 3", "Concentration", "24 uM")
  expect outline_of(tab) == "Dye .Std 1 ..Std 2 ...Std 3 ....Std 4"
  expect mixes(tab) == standard_mixes(2) + ["208 µL + 192 µL", "192 µL + 208 µL"]
  expect warnings(tab)
    == ["", "", off_200, "The likely error is ±5.01%, and your limit is ±5%. {off_200}"]
  expect not panel_mentions_series(tab, "Std 3") and not panel_mentions_series(tab, "Std 4")

  set(tab, "Std 3", "Concentration", "25 uM")
  expect mixes(tab) == standard_mixes(4) and warnings(tab) == ["", "", "", ""]
}

// What the page stored after the next test's spill, in January 2027. People have plans like this
// in their browsers, so don't bring it up to date.
const stored_spill = `{"scale":"molar","family":[{"id":1,"name":"Dye","concentration":1000000000000,"own_use":0,"at_least":0,"depth":0,"lost":0},{"id":2,"name":"Std 1","concentration":100000000000,"own_use":150000000,"at_least":400000000,"preset":{"make":400000000,"concentration":100000000000,"source":1000000000000,"mix":{"transfer":40000000,"diluent":360000000}},"depth":1,"made":{"label":{"concentration":100000000000,"at_least":400000000,"parent":1,"parent_concentration":1000000000000},"make":400000000,"mix":{"transfer":40000000,"diluent":360000000},"vessel":{"name":"1.5 mL microtube","capacity":1500000000,"remainder":20000000},"accuracy":{"as_listed":1,"spread":0.041182520563948,"lowest":0.9448818897637795,"highest":1.056910569105691},"is_from_old_parent":false},"lost":200000000},{"id":3,"name":"Std 2","concentration":50000000000,"own_use":150000000,"at_least":400000000,"preset":{"make":400000000,"concentration":50000000000,"source":100000000000,"mix":{"transfer":200000000,"diluent":200000000}},"depth":2,"lost":0},{"id":4,"name":"Std 3","concentration":25000000000,"own_use":150000000,"at_least":400000000,"preset":{"make":400000000,"concentration":25000000000,"source":50000000000,"mix":{"transfer":200000000,"diluent":200000000}},"depth":3,"lost":0}],"kit":{"pipettes":[{"name":"P20","least":2000000,"most":20000000,"tolerance":1.00},{"name":"P200","least":20000000,"most":200000000,"tolerance":0.80},{"name":"P1000","least":100000000,"most":1000000000,"tolerance":0.80},{"name":"P5000","least":500000000,"most":5000000000,"tolerance":0.80},{"name":"25 mL pipette","least":5000000000,"most":25000000000,"tolerance":1.00}],"vessels":[{"name":"1.5 mL microtube","capacity":1500000000,"remainder":20000000},{"name":"5 mL tube","capacity":5000000000,"remainder":50000000},{"name":"15 mL conical","capacity":15000000000,"remainder":200000000},{"name":"50 mL conical","capacity":50000000000,"remainder":500000000},{"name":"250 mL bottle","capacity":250000000000,"remainder":5000000000}],"error_limit":5.00},"diluent":"PBS"}`

fn expect_spilled_series(tab: BrowserTab) {
  expect ticked(tab) == ["Std 1, 100 µM"] and tab.texts(css(".supplies dd"))[0] == "60 µL"
  expect tab.texts(css("tbody tr")) == [
    "1 Std 1, 100 µM 1.5 mL microtube Std 1 is 170 µL short. 360 µL P1000 40 µL P200 S Dye 400 µL Make again ±4.1% at worst ±5.7%",
    "2 Std 2, 50 µM 1.5 mL microtube Std 1 is 170 µL short. 200 µL P200 200 µL P200 1 Std 1 400 µL ±4.2% at worst ±6.5%",
    "3 Std 3, 25 µM 1.5 mL microtube 200 µL P200 200 µL P200 2 Std 2 400 µL ±4.2% at worst ±7.4%",
  ]
}

test "a spill runs a series' made tube short, and takes no tube off its setting" {
  set_time_limit(120s)
  tab = ask_for_series("3", "150", "2", "200")
  toggle(tab, [1, 2])
  press(tab, "Std 2", "Make again")
  tab.reload()
  expect_spilled_series(tab)
  tab.click("Plan")
  expect not panel_mentions_series(tab, "Std 1") and panel_mentions_series(tab, "Std 2")
}

test "a series that's already stored gives the same bench list, and keeps its field names" {
  set_time_limit(120s)
  tab = open_dye()
  tab.store(:local, "plan", stored_spill)
  tab.reload()
  expect_spilled_series(tab)
  expect json.encode(json.decode<Plan>(stored_spill)) == stored_spill
}

test "a series may start from another tube, which grows for it, and may have no name" {
  set_time_limit(120s)
  tab = open_dye()
  add(tab, "Ann", "100 uM", "960")
  tab.click(tube_row("Dye"))
  tab.click("Add a series")
  tab.type("Start from", "Ann (100 µM)")
  tab.type("First concentration", "200 uM")
  tab.type("Number of tubes", "2")
  tab.type("Volume of each", "150")
  tab.type("Transfer", "200")
  tab.click("Add tubes")
  expect tab.texts(role(:alert))
    == ["Tube 1 (200 µM) would be stronger than its parent, Ann (100 µM)."]

  tab.type("First concentration", "50 uM")
  tab.click("Add tubes")
  expect outline_of(tab) == "Dye .Ann ..Tube 1 ...Tube 2" and column(tab, "make")[1] == "1.2 mL"
  expect mixes(tab)[1..] == ["200 µL + 200 µL", "200 µL + 200 µL"]
}

import test_tabs { BrowserTab, css, open_tab }
import ./helpers { plan_from, volume }
import ./page_helpers {
  column, downloaded, enter, open_lines, open_plan, open_sample, outline_of, remedy, tube_row,
}

with test_tabs

fn open_with_stock(on_hand: Str, lines: [Str]) -> BrowserTab {
  open_plan(Plan { ..plan_from(lines), diluent: "PBS", stock_on_hand: volume(on_hand) })
}

// It leaves Ann selected.
fn set_on_hand(tab: BrowserTab, amount: Str) {
  tab.click(tube_row("Dye"))
  enter(tab, "On hand", amount)
  tab.click(tube_row("Ann"))
}

test "a better parent gives the transfer and the error that it promised" {
  tab = open_sample()
  tab.click("Cy")
  expect tab.texts(css(".remedy"))[0] == "Make it from Bo Transfer 20 µL, error ±2.4%"
  tab.click(remedy("Make it from Bo"))
  expect outline_of(tab) == "Dye .Ann ..Bo ...Cy"
  expect column(tab, "transfer")[3] == "20 µL" and column(tab, "error")[3] == "±2.4%"
  expect tab.is_visible("Ready. Every volume is within a pipette's range.")
}

test "an intermediate goes between the tube and its parent" {
  tab = open_lines(["Dye, 1 mM", "  Ann, 100 nM, 980"])
  tab.click(tube_row("Ann"))
  expect tab.texts(css(".remedy small")) == ["Dye → 10 µM", "Transfer 10 µL, error ±3.0%"]
  tab.click(remedy("Insert an intermediate tube"))
  expect outline_of(tab) == "Dye .Intermediate 1 ..Ann"
  expect column(tab, "transfer") == ["", "10 µL", "10 µL"]
}

test "making more brings a drop of diluent into range" {
  tab = open_lines(["Dye, 1 mM", "  Ann, 990 uM, 80"])
  tab.click(tube_row("Ann"))
  expect tab.is_visible("The 1 µL of diluent is too small for any of your pipettes.")
  tab.click(remedy("Make 200 µL instead"))
  expect column(tab, "make")[1] == "200 µL" and tab.value("Make at least") == "200 µL"
}

test "a volume that's too large stays flagged, and the page says what to do" {
  tab = open_lines(["Dye, 1 mM", "  Ann, 10 uM, 95 mL"])
  tab.click(tube_row("Ann"))
  expect tab.texts(css(".problem")) == [
    "The 99 mL of diluent is too large for any of your pipettes. It would take 4 equal fills of the 25 mL pipette.",
  ]
  expect tab.count(css(".remedy")) == 0 and tab.count(css(".advice")) == 1
  tab.click("Fix all")
  expect tab.is_visible("No simple change helps. Select a flagged tube for advice.")
  expect tab.is_visible("1 tube needs attention") and tab.is_disabled("Undo")
}

test "the example is fixed at one press, and one Undo takes it all back" {
  tab = open_tab("/")
  expect tab.is_visible("2 tubes need attention")
  tab.click("Fix all")
  expect tab.is_visible("Took the best suggestions, and added 3 intermediate tubes.")
  expect column(tab, "label").size == 12 and column(tab, "flag") == []
  tab.click("Undo")
  expect column(tab, "label").size == 9 and tab.is_visible("2 tubes need attention")
}

test "the summary names five flagged tubes, and Fix all may cure seven with no new one" {
  set_time_limit(120s)
  var lines: List<Text> = ["Dye, 1 mM"]
  for name in ["Ann", "Bo", "Cy", "Di", "Ed", "Flo", "Gus"] { lines.push("  {name}, 990 uM, 80") }
  tab = open_lines(lines)
  expect tab.texts(css(".plan-status p")) == ["7 tubes need attention Ann Bo Cy Di Ed and 2 more"]

  tab.click("Fix all")
  expect tab.is_visible("Took the best suggestions, which needed no new tubes.")
  expect tab.is_visible("Ready. Every volume is within a pipette's range.")
  tab.click(tube_row("Bo"))
  expect tab.is_visible("Ann, undiluted") and column(tab, "make")[0] == "713 µL"
  mixes = downloaded(tab)
    .map(row => "{row.under("Transfer")} of {row.under("From")} into {row.under("Diluent")}")
  expect mixes == ["693 µL of Dye into 7 µL"] + List<Text>.filled(6, "100 µL of Ann into 0 µL")
}

test "a short stock isn't made shorter, and the cure is offered once there's enough" {
  set_time_limit(120s)
  tab = open_with_stock("100", ["Dye, 1 mM", "  Ann, 990 uM, 80"])
  tab.click(tube_row("Ann"))
  expect tab.count(css(".remedy")) == 0
  expect tab.texts(css(".advice"))
    == ["More stock would help. A suggestion needs 218 µL, and you have 100 µL."]
  tab.click("Fix all")
  expect column(tab, "make")[0] == "119 µL" and tab.is_disabled("Undo")

  set_on_hand(tab, "218")
  expect tab.texts(css(".remedy strong")) == ["Make 200 µL instead"]
  tab.click("Fix all")
  expect column(tab, "make")[0] == "218 µL" and column(tab, "flag") == []
}

test "a cure that takes no more of a short stock is still offered" {
  set_time_limit(120s)
  tab = open_with_stock("400", ["Dye, 1 mM", "  Ann, 100 uM, 4.9 mL", "  Bo, 1 uM, 980"])
  expect column(tab, "make")[0] == "521 µL"
  tab.click(tube_row("Bo"))
  expect tab.is_visible("Make it from Ann") and not tab.is_visible("Make 5 mL instead")
  tab.click("Fix all")
  expect outline_of(tab) == "Dye .Ann ..Bo"
  expect column(tab, "make")[0] == "520 µL" and column(tab, "flag") == ["Not enough stock"]

  tab.click("Undo")
  set_on_hand(tab, "")
  tab.click(tube_row("Bo"))
  expect tab.is_visible("Make 5 mL instead")
}

test "the advice says how much stock would cure a tube, and that much does" {
  set_time_limit(120s)
  tab = open_with_stock("25", ["Dye, 10 mM", "  Ann, 1 uM, 980"])
  tab.click(tube_row("Ann"))
  expect tab.texts(css(".advice"))
    == ["More stock would help. A suggestion needs 30 µL, and you have 25 µL."]

  set_on_hand(tab, "15")
  expect tab.texts(css(".advice"))
    == ["More stock would help. A suggestion needs 30 µL, and you have 15 µL."]
  tab.click("Fix all")
  expect column(tab, "make")[0] == "20.1 µL"

  set_on_hand(tab, "30 µL")
  expect tab.count(css(".advice")) == 0
  tab.click("Fix all")
  expect outline_of(tab) == "Dye .Intermediate 1 ..Ann"
  expect column(tab, "strength")[1] == "100 µM" and column(tab, "flag") == []
}

test "the advice doesn't ask for more stock if no amount would help" {
  set_time_limit(120s)
  tab = open_with_stock("1.5 mL", ["Dye, 1 mM", "  Ann, 100 uM, 295 mL"])
  expect tab.texts(css(".advice")) == ["Ask for less in some of the tubes, or get more stock."]
  tab.click(tube_row("Ann"))
  expect tab.texts(css(".advice"))
    == ["No simple change cures this. Try another volume, or add a pipette under Equipment."]
}

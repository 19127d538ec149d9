import test_tabs { css, role }
import ./page_helpers {
  column, downloaded, enter, open_dye, open_lines, open_sample, outline_of, paste_list, tube_row,
}

with test_tabs

test "a pasted list is added whole or not at all, as one step to undo" {
  set_time_limit(120s)
  tab = open_sample()
  paste_list(tab, "Di, 100 uM, 180\nEd, 3 mM, 1 mL")
  expect tab.texts(role(:alert)) == ["Ed (3 mM) would be stronger than its parent, Dye (1 mM)."]

  tab.type("Tubes to add", "Di, 100 uM, 180\nEd, 300 uM, 1 mL")
  tab.click("Add tubes")
  expect outline_of(tab) == "Dye .Ann ..Bo .Cy .Ed .Di" and tab.count(role(:dialog)) == 0
  tab.click("Undo")
  expect outline_of(tab) == "Dye .Ann ..Bo .Cy"
}

test "a pasted decimal comma keeps the dialog open, with its line named and nothing added" {
  set_time_limit(120s)
  tab = open_dye()
  paste_list(tab, "Ann, 50 uM, 200\n0,5 uM, 200")
  expect tab.texts(role(:alert))
    == ["Line 2: Use a point for decimals, or a space after the comma if that was a name."]
  expect tab.count(role(:dialog)) == 1
  tab.click("Cancel")
  expect outline_of(tab) == "Dye" and tab.is_disabled("Undo")
}

test "a pasted list is read in the plan's own kind of concentration" {
  set_time_limit(120s)
  tab = open_dye()
  tab.click("New plan")
  tab.type("Stock name", "SYBR")
  enter(tab, "Stock concentration", "100x")
  paste_list(tab, "Gel, 10x, 880\nBath, 1x, 980")
  headings = ["Tube", "Concentration", "Transfer", "From", "From concentration", "Diluent"]
  expect downloaded(tab).map(row => headings.map(it => row.under(it)).join(", "))
    == ["Gel, 10×, 90 µL, SYBR, 100×, 810 µL", "Bath, 1×, 10 µL, SYBR, 100×, 990 µL"]

  tab.click("Plan")
  paste_list(tab, "Cy, 1 uM, 100")
  expect tab.texts(role(:alert)) == ["Line 1: Give the concentration in ×."]
}

test "a pasted list may take the plan to 200 tubes, and no further" {
  set_time_limit(120s)
  tab = open_lines(["Dye, 1 mM"] + List.filled(198, "  Ann, 100 uM, 180"))
  paste_list(tab, "Bo, 100 uM, 180\nCy, 100 uM, 180")
  expect tab.texts(role(:alert)) == ["A plan can have 200 tubes at most."]

  tab.type("Tubes to add", "Bo, 100 uM, 180")
  tab.click("Add tubes")
  tab.click("Bench list")
  expect tab.count(css("tbody tr")) == 199
}

test "a series hangs from the selected tube, and each of its tubes holds enough for the next" {
  set_time_limit(120s)
  tab = open_sample()
  tab.click(tube_row("Ann"))
  tab.click("Add a series")
  tab.type("Series name", "Std")
  tab.type("First concentration", "40 uM")
  tab.type("Volume of each", "100")
  tab.type("Number of tubes", "3")
  expect tab.texts(css(".series-preview")) == ["40 µM → 20 µM → 10 µM"]
  tab.click("Add tubes")
  expect outline_of(tab) == "Dye .Ann ..Bo ..Std 1 ...Std 2 ....Std 3 .Cy"
  expect column(tab, "make")[3..6] == ["210 µL", "180 µL", "120 µL"]
}

test "a dialog that's canceled adds nothing, and starts afresh" {
  tab = open_sample()
  tab.click("Add a series")
  tab.type("First concentration", "40")
  tab.click("Add tubes")
  expect tab.count(role(:alert)) == 1
  tab.press("escape")
  tab.click("Add a series")
  expect tab.value("First concentration") == "" and tab.count(role(:alert)) == 0
  tab.click("Cancel")
  expect tab.is_disabled("Undo")
}

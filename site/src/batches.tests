import test_tabs { css, role }
import ./page_helpers { column, open_dye, open_sample, outline_of, tube_row }

with test_tabs

test "a pasted list is added whole or not at all, as one step to undo" {
  set_time_limit(120s)
  tab = open_sample()
  tab.click("Paste a list")
  tab.type("Tubes to add", "Di, 100 uM, 180\nEd, 3 mM, 1 mL")
  tab.click("Add tubes")
  expect tab.texts(role(:alert)) == ["Ed (3 mM) would be stronger than its parent, Dye (1 mM)."]

  tab.type("Tubes to add", "Di, 100 uM, 180\nEd, 300 uM, 1 mL")
  tab.click("Add tubes")
  expect outline_of(tab) == "Dye .Ann ..Bo .Cy .Ed .Di" and tab.count(role(:dialog)) == 0
  tab.click("Undo")
  expect outline_of(tab) == "Dye .Ann ..Bo .Cy"
}

test "a pasted decimal comma keeps the dialog open, with its line named and nothing added" {
  set_time_limit(120s)
  tab = open_dye()
  tab.click("Paste a list")
  tab.type("Tubes to add", "Ann, 50 uM, 200\n0,5 uM, 200")
  tab.click("Add tubes")
  expect tab.texts(role(:alert))
    == ["Line 2: Use a point for decimals, or a space after the comma if that was a name."]
  expect tab.count(role(:dialog)) == 1
  tab.click("Cancel")
  expect outline_of(tab) == "Dye" and tab.is_disabled("Undo")
}

test "a series hangs from the selected tube, and each of its tubes holds enough for the next" {
  set_time_limit(120s)
  tab = open_sample()
  tab.click(tube_row("Ann"))
  tab.click("Add a series")
  tab.type("Series name", "Std")
  tab.type("First concentration", "40 uM")
  tab.type("Volume of each", "100")
  tab.type("Number of tubes", "3")
  expect tab.texts(css(".series-preview")) == ["40 µM → 20 µM → 10 µM"]
  tab.click("Add tubes")
  expect outline_of(tab) == "Dye .Ann ..Bo ..Std 1 ...Std 2 ....Std 3 .Cy"
  expect column(tab, "make")[3..6] == ["210 µL", "180 µL", "120 µL"]
}

test "a dialog that's canceled adds nothing, and starts afresh" {
  tab = open_sample()
  tab.click("Add a series")
  tab.type("First concentration", "40")
  tab.click("Add tubes")
  expect tab.count(role(:alert)) == 1
  tab.press("escape")
  tab.click("Add a series")
  expect tab.value("First concentration") == "" and tab.count(role(:alert)) == 0
  tab.click("Cancel")
  expect tab.is_disabled("Undo")
}

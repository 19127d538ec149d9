import test_tabs { css }
import ./page_helpers { column, enter, open_lines, open_sample, outline_of, tube_row }

with test_tabs

test "needing more of a tube works back to the stock" {
  tab = open_sample()
  tab.click(tube_row("Bo"))
  expect tab.is_visible("Ann, diluted 1 in 10")
  enter(tab, "Volume needed", "4ml")

  // Bo is 4000 + 50 rounded up, and Ann is 960 + 410 + 20 rounded up.
  expect column(tab, "make") == ["160.2 µL", "1.4 mL", "4.1 mL", "200 µL"]
  expect tab.value("Volume needed") == "4 mL"
}

test "a concentration is refused if it passes the parent's, or falls below a child's" {
  set_time_limit(120s)
  tab = open_sample()
  tab.click(tube_row("Ann"))
  enter(tab, "Concentration", "2 mM")
  expect tab.is_visible("Ann (2 mM) would be stronger than its parent, Dye (1 mM).")
  enter(tab, "Concentration", "5 uM")
  expect tab.is_visible("Bo (10 µM) would be stronger than its parent, Ann (5 µM).")
  enter(tab, "Concentration", "80")
  expect tab.is_visible("Give the concentration in M, mM, µM, nM, pM or fM.")
  expect tab.value("Concentration") == "100 µM" and tab.is_disabled("Undo")

  enter(tab, "Concentration", "80uM")
  expect tab.is_visible("Dye, diluted 1 in 12.5") and column(tab, "transfer")[1] == "88 µL"
}

test "an entry that's ended by picking another tube goes to the tube that it was typed for" {
  tab = open_sample()
  tab.click(tube_row("Ann"))
  tab.type("Name", "Anna")
  tab.click(tube_row("Bo"))
  expect outline_of(tab) == "Dye .Anna ..Bo .Cy" and tab.value("Name") == "Bo"
  enter(tab, "Name", " ")
  expect tab.is_visible("A name can't be blank.") and tab.value("Name") == "Bo"
}

test "only a tube that's strong enough, and isn't a descendant, can be picked as the parent" {
  tab = open_sample()
  tab.click(tube_row("Ann"))
  expect tab.texts(css(".inspector option")) == ["Dye (1 mM)"]
  tab.click(tube_row("Cy"))
  expect tab.is_visible("The transfer of 0.2 µL is too small for any of your pipettes.")
  tab.type("Made from", "Bo (10 µM)")
  expect outline_of(tab) == "Dye .Ann ..Bo ...Cy" and tab.count(css(".problem")) == 0
}

test "a least volume and a remainder can be set, and cleared again" {
  tab = open_sample()
  tab.click(tube_row("Bo"))
  enter(tab, "Unusable remainder", "0")
  expect column(tab, "make")[2] == "160 µL"
  enter(tab, "Make at least", "750")
  expect column(tab, "make")[2] == "750 µL"
  enter(tab, "Make at least", "")
  enter(tab, "Unusable remainder", "")
  expect column(tab, "make")[2] == "180 µL"
}

test "the stock is flagged when there isn't enough of it" {
  tab = open_sample()
  enter(tab, "On hand", "100")
  expect tab.is_visible("You need 120.2 µL, and have 100 µL.")
  enter(tab, "On hand", "")
  expect column(tab, "name")[0] == "Dye"
}

test "removing a tube hands its children to its parent" {
  tab = open_sample()
  expect not tab.is_visible("Remove tube")
  tab.click(tube_row("Ann"))
  tab.click("Remove tube")
  expect outline_of(tab) == "Dye .Bo .Cy"
  expect tab.is_visible("Removed Ann. What was made from it is now made from Dye.")
  tab.click("Undo")
  expect outline_of(tab) == "Dye .Ann ..Bo .Cy"
}

test "a parent that's left with no purpose says so" {
  tab = open_lines(["Dye, 1 mM", "  Ann, 500 uM", "    Bo, 50 uM, 180"])
  expect column(tab, "name") == ["Dye", "Ann", "Bo"]
  tab.click(tube_row("Bo"))
  tab.click("Remove tube")
  expect column(tab, "name") == ["Dye", "Ann Unused"]
}

import test_tabs { role }
import ./page_helpers { add, column, open_sample, outline_of, tube_row }

with test_tabs

test "a new tube is made from the stock, unless its transfer would be too small there" {
  set_time_limit(120s)
  tab = open_sample()
  add(tab, "Di", "100uM", "180")
  add(tab, "Ed", "500 nM", "380")
  expect outline_of(tab) == "Dye .Ann ..Bo ...Ed .Cy .Di"
  expect column(tab, "transfer")[3] == "20 µL"
  expect tab.value("Name") == "Ed" and tab.is_focused("New tube")
}

test "a tube can be put under a chosen parent, and is given a name if it has none" {
  tab = open_sample()
  tab.type("From", "Ann")
  add(tab, "", "50 uM", "")
  add(tab, " ", "25 uM", "100")
  expect outline_of(tab) == "Dye .Ann ..Bo ..Tube 1 ..Tube 2 .Cy"
}

test "a refused tube stays in the form, to be corrected" {
  set_time_limit(120s)
  tab = open_sample()
  add(tab, "Di", "2 mM", "100")
  expect tab.texts(role(:alert)) == ["Di (2 mM) would be stronger than its parent, Dye (1 mM)."]
  add(tab, "Di", "200 uM", "1,5 mL")
  expect tab.texts(role(:alert)) == ["Use a point for decimals, and no commas."]
  expect tab.value("New tube") == "Di" and outline_of(tab) == "Dye .Ann ..Bo .Cy"

  add(tab, "Di", "200 uM", "1.5 mL")
  expect tab.count(role(:alert)) == 0 and column(tab, "needed")[4] == "1.5 mL"
}

test "pressing Add twice adds one tube" {
  tab = open_sample()
  add(tab, "Di", "100uM", "180")
  tab.click("Add")
  expect outline_of(tab) == "Dye .Ann ..Bo .Cy .Di"
}

test "a chosen parent that's removed is forgotten, though a new tube takes its id" {
  set_time_limit(120s)
  tab = open_sample()
  tab.type("From", "Bo")
  tab.click(tube_row("Bo"))
  tab.click("Remove tube")
  add(tab, "Di", "100uM", "180")
  add(tab, "Ed", "100uM", "180")
  expect outline_of(tab) == "Dye .Ann .Cy .Di .Ed"
}

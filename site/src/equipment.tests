import test_tabs { BrowserTab, css, role }
import ./page_helpers { add, column, enter, open_dye, open_sample }

with test_tabs

fn open_equipment() -> BrowserTab {
  tab = open_sample()
  tab.click("Equipment")
  tab
}

fn fill(tab: BrowserTab, entries: [(Str, Str)]) {
  for (field, text) in entries { tab.type(field, text) }
  tab.click("Save")
}

test "a smaller pipette brings a transfer into range" {
  set_time_limit(120s)
  tab = open_equipment()
  tab.click("Add a pipette")
  fill(tab, [
    ("Name", "P2"), ("Smallest volume", "0.2"), ("Largest volume", "2"), ("Tolerance, in %", "4%"),
  ])
  expect tab.texts(css(".details"))[..2] == ["P2 0.2 µL to 2 µL, ±4%", "P20 2 µL to 20 µL, ±1%"]

  // It may be 0.08 µL off, which is 40% of the transfer.
  tab.click("Plan")
  expect column(tab, "flag") == ["Imprecise"] and column(tab, "error")[3] == "±40.0%"
}

test "taking a pipette away flags the transfers that it made" {
  tab = open_equipment()
  tab.click("Remove P20")
  tab.click("Plan")
  expect column(tab, "name")[2] == "Bo Transfer too small"
  tab.click("Equipment")
  tab.click("Restore the usual set")
  expect tab.is_visible("P20") and tab.is_disabled("Restore the usual set")
}

test "a vessel's remainder goes into every tube that's made in it" {
  tab = open_equipment()
  tab.click("Change 1.5 mL microtube")
  fill(tab, [("Unusable remainder", "2 mL")])
  expect tab.texts(role(:alert)) == ["The remainder has to be less than the capacity."]
  fill(tab, [("Unusable remainder", "100")])
  expect tab.count(css(".details")) == 10

  // Bo is 160 + 100, and Ann is 960 + 26 + 100 rounded up.
  tab.click("Plan")
  expect column(tab, "make")[1..] == ["1.1 mL", "260 µL", "280 µL"]
}

test "a new vessel is listed by its size, and is used by a tube that fits in it" {
  set_time_limit(120s)
  tab = open_dye()
  add(tab, "Ann", "100 uM", "175")
  expect tab.texts(css(".mixing dd"))[..2] == ["20 µL", "180 µL"]
  expect tab.texts(css(".contents h3")) == ["Make 200 µL · 1.5 mL microtube"]

  tab.click("Equipment")
  tab.click("Add a vessel")
  fill(tab, [("Name", "PCR tube"), ("Capacity", "200"), ("Unusable remainder", "5")])
  expect tab.texts(css("section:last-child .details strong"))[0] == "PCR tube"

  tab.click("Plan")
  expect tab.texts(css(".mixing dd"))[..2] == ["18 µL", "162 µL"]
  tab.click("Bench list")
  supplies = tab.texts(css(".supplies dd"))
  expect supplies[0] == "23 µL" and supplies[3] == "1 × PCR tube"
}

test "a pipette that makes no sense is refused" {
  set_time_limit(120s)
  tab = open_equipment()
  tab.click("Change P20")
  for (field, wrong, right, reason) in [
    ("Smallest volume", "30", "2", "The smallest volume is more than the largest."),
    ("Smallest volume", "0", "2", "The smallest volume has to be at least 1 nL."),
    ("Tolerance, in %", "-1", "1", "Give a percentage from 0 to 50, with two decimals at most."),
    ("Name", "", "P20", "A name can't be blank."),
  ] {
    fill(tab, [(field, wrong)])
    expect tab.texts(role(:alert)) == [reason]
    tab.type(field, right)
  }
}

test "a lower error limit flags the tubes that pass it" {
  tab = open_equipment()
  enter(tab, "Error limit", "2")
  tab.click("Plan")
  expect column(tab, "name")[1..3] == ["Ann", "Bo Imprecise"]
  tab.click("Bo")
  expect tab.is_visible("The likely error is ±2.12%, and your limit is ±2%.")
}

test "a pipette's bar shows its part of the whole range" {
  tab = open_equipment()

  // 2 µL to 25 mL is 4.1 powers of ten, and the P200 has the second of them.
  expect tab.attribute(css("li:nth-child(2) .range span"), "style") == "left: 24%; right: 51%;"
}

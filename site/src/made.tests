// A morning at the bench, as the owner described it. Each test starts from Ann and Bo.
import test_tabs { BrowserTab, css }
import ./helpers { ann_and_bo }
import ./page_helpers {
  add, column, enter, left_in, open_plan, open_text, open_ticked, outline_of, press, set, toggle,
  tube_row,
}

with test_tabs

// The transfer, the diluent and the likely error in the tube's panel.
fn mix_of(tab: BrowserTab, tube: Str) -> List<Text> {
  tab.click(tube_row(tube))
  tab.texts(css(".mixing dd"))
}

fn stock_need(tab: BrowserTab) -> Text { column(tab, "make")[0] }

test "a late request runs a made tube short, and Fix all makes it from the stock instead" {
  set_time_limit(120s)
  tab = open_ticked(ann_and_bo(), [1])
  expect left_in(tab, "Ann") == "Spare 62 µL" and tab.texts(css(".inspector .badge")) == ["Made"]
  add(tab, "Cy", "10 uM", "480", from: "Ann")
  expect left_in(tab, "Ann") == "Spare 12 µL" and column(tab, "flag") == []
  set(tab, "Cy", "Volume needed", "980")
  expect mix_of(tab, "Ann") == ["110 µL", "990 µL", "±1.5%"] and stock_need(tab) == "130 µL"
  expect column(tab, "name") == ["Dye", "Ann Made Runs short", "Bo", "Cy Parent runs out"]
  expect tab.texts(css(".plan-status p button")) == ["Ann", "Cy"]
  expect tab.count(css(".node.flagged")) == 2

  tab.click("Bench list")
  expect tab.texts(css(".warnings")) == ["Ann is 38 µL short.", "Ann is 38 µL short."]
  tab.click("Download CSV")
  expect tab.downloads()[0].text().lines() == [
    "Step,Tube,Concentration,Vessel,Diluent name,Diluent,Diluent with,Transfer,Transfer with,From step,From,From concentration,Makes,Likely error,Worst error,Warnings,Made",
    "1,Ann,100 µM,1.5 mL microtube,PBS,990 µL,P1000,110 µL,P200,0,Dye,1 mM,1.1 mL,±1.5%,±2.0%,Ann is 38 µL short.,yes",
    "2,Bo,10 µM,1.5 mL microtube,PBS,162 µL,P200,18 µL,P20,1,Ann,100 µM,180 µL,±2.0%,±4.0%,,",
    "3,Cy,10 µM,1.5 mL microtube,PBS,900 µL,P1000,100 µL,P200,1,Ann,100 µM,1 mL,±2.2%,±4.3%,Ann is 38 µL short.,",
  ]

  tab.click("Plan")
  expect left_in(tab, "Cy") == "Ann is 38 µL short." and tab.is_visible("Make it from Dye")
  expect left_in(tab, "Ann") == "Ann is 38 µL short." and tab.count(css(".remedy")) == 0
  expect tab.texts(css(".advice")) == ["It's already made. Press Make again to change it."]
  tab.click("Fix all")
  expect outline_of(tab) == "Dye .Ann ..Bo .Cy" and mix_of(tab, "Cy")[..2] == ["10 µL", "990 µL"]
  expect column(tab, "name") == ["Dye", "Ann Made", "Bo", "Cy"]
  expect left_in(tab, "Ann") == "Spare 62 µL" and stock_need(tab) == "140 µL"
}

test "Best parent uses a made tube's spare, but only if there's enough" {
  set_time_limit(120s)
  tab = open_ticked(ann_and_bo(), [1, 2])
  add(tab, "Di", "1 uM", "980", from: "Best parent")
  expect outline_of(tab) == "Dye .Ann ..Bo ..Di" and mix_of(tab, "Di")[0] == "10 µL"
  expect left_in(tab, "Ann") == "Spare 52 µL"

  tab.click("Undo")
  set(tab, "Ann", "Volume needed", "1055")
  add(tab, "Di", "1 uM", "980", from: "Best parent")
  expect left_in(tab, "Ann") == "Spare 7 µL" and outline_of(tab) == "Dye .Ann ..Bo .Di"
  expect column(tab, "name") == ["Dye", "Ann Made", "Bo Made", "Di Transfer too small"]

  tab.click("Fix all")
  expect column(tab, "flag") == [] and column(tab, "name")[1..3] == ["Ann Made", "Bo Made"]
  expect mix_of(tab, "Ann")[..2] == ["110 µL", "990 µL"]
  expect mix_of(tab, "Bo")[..2] == ["18 µL", "162 µL"]
}

test "each spill takes another transfer, which Undo gives back and a reload doesn't" {
  set_time_limit(120s)
  tab = open_ticked(ann_and_bo(), [1])
  for left in ["Spare 44 µL", "Spare 26 µL", "Spare 8 µL", "Ann is 10 µL short."] {
    tab.click("Bench list")
    tab.click("Made tube 2")
    tab.click(css("tbody tr:nth-child(2) button", text: "Make again"))
    expect tab.is_focused("Made tube 2") and not tab.is_checked("Made tube 2")
    tab.click("Plan")
    expect left_in(tab, "Ann") == left
  }

  expect column(tab, "name") == ["Dye", "Ann Made Runs short", "Bo Parent runs out"]
  tab.click("Undo")
  for _ in 0..2 {
    expect column(tab, "name") == ["Dye", "Ann Made", "Bo Made"]
    expect left_in(tab, "Ann") == "Spare 8 µL"
    tab.reload()
  }
}

test "a tube that's too small is made again, and owes nothing to what came out of the old one" {
  set_time_limit(120s)
  tab = open_ticked(ann_and_bo(), [1, 2])
  set(tab, "Ann", "Volume needed", "1280")
  expect left_in(tab, "Ann") == "Ann is 218 µL short."
  expect column(tab, "name") == ["Dye", "Ann Made Runs short", "Bo Made"]

  press(tab, "Ann", "Make again")
  expect column(tab, "name") == ["Dye", "Ann", "Bo Made"] and not tab.is_visible("Make again")
  expect mix_of(tab, "Ann") == ["130 µL", "1.17 mL", "±3.3%"] and stock_need(tab) == "260 µL"
  expect mix_of(tab, "Bo") == ["18 µL", "162 µL", "±2.0%"]

  toggle(tab, [1])
  expect column(tab, "name") == ["Dye", "Ann Made", "Bo Made"]
  toggle(tab, [2])
  expect left_in(tab, "Ann") == "Ann is 18 µL short."
}

// Waits for the notice to go, so that the next one can't be mistaken for it.
fn expect_notice(tab: BrowserTab, notice: Str) {
  expect tab.is_visible(notice)
  tab.hover(css("h1"))
  test_tabs.wait(20s)
  expect not tab.is_visible(notice) and tab.is_disabled("Undo")
}

test "what would undo a made tube is refused, and leaves nothing to undo" {
  set_time_limit(120s)
  tab = open_plan(ann_and_bo())
  tab.click("Bench list")
  tab.click("Made tube 2")
  expect not tab.is_checked("Made tube 2")
  expect_notice(tab, "Make Ann first.")

  toggle(tab, [1, 2])
  tab.reload()
  for (tube, field, text) in [
    ("Ann", "Concentration", "200 uM"), ("Dye", "Concentration", "2 mM"),
    ("Ann", "Make at least", "2 mL"),
  ] {
    set(tab, tube, field, text)
    expect_notice(tab, "Ann is already made.")
  }

  tab.click("Bench list")
  tab.click("Made tube 1")
  expect tab.is_checked("Made tube 1")
  expect_notice(tab, "Bo is already made.")
  tab.click("Plan")
  press(tab, "Ann", "Remove tube")
  expect_notice(tab, "Bo is already made.")
  tab.click(tube_row("Bo"))
  before = tab.value("Made from")
  tab.type("Made from", "Dye (1 mM)")
  expect_notice(tab, "Bo is already made.")
  expect tab.value("Made from") == before and outline_of(tab) == "Dye .Ann ..Bo"

  set(tab, "Ann", "Name", "Anna")
  expect column(tab, "name") == ["Dye", "Anna Made", "Bo Made"]
}

test "a removed or discarded tube's transfer stays taken, until the ticks are cleared" {
  set_time_limit(120s)
  tab = open_ticked(ann_and_bo(), [1, 2])
  press(tab, "Bo", "Remove tube")
  expect left_in(tab, "Ann") == "Spare 62 µL"
  tab.click("Undo")
  toggle(tab, [2])
  press(tab, "Bo", "Remove tube")
  expect left_in(tab, "Ann") == "Spare 80 µL"

  press(tab, "Ann", "Make again")
  expect column(tab, "name") == ["Dye", "Ann"] and stock_need(tab) == "240 µL"
  tab.click("Bench list")
  tab.click("Clear ticks")
  expect tab.texts(css(".supplies dd"))[0] == "130 µL" and not tab.is_visible("Clear ticks")
  tab.click("Undo")
  expect tab.texts(css(".supplies dd"))[0] == "240 µL"
}

test "a made tube outlasts a change of equipment, but not a saved copy" {
  set_time_limit(120s)
  tab = open_ticked(ann_and_bo(), [1])
  tab.click("Equipment")
  tab.click("Remove P200")
  tab.click("Plan")
  expect column(tab, "name")[1] == "Ann Made"
  expect mix_of(tab, "Ann") == ["110 µL", "990 µL", "±1.5%"]

  tab.click("Save a copy")
  open_text(tab, tab.downloads()[0].text())
  expect column(tab, "name")[1] == "Ann Imprecise" and column(tab, "error")[1] == "±6.6%"
  expect tab.count(css(".badge.success")) == 0
}

test "a printout has no Make again button" {
  set_time_limit(120s)
  tab = open_ticked(ann_and_bo(), [1])
  tab.click("Bench list")
  expect tab.is_visible("Make again")
  tab.set_printing(true)
  expect not tab.is_visible("Make again")
}

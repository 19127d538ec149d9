import test_tabs { css, open_tab }
import ./helpers { plan_from }
import ./page_helpers { add, column, open_plan, remedy }
import ./plan { Plan }

with test_tabs

test "a first visit shows the example, with two tubes to fix" {
  tab = open_tab("/")
  expect column(tab, "label").size == 9
  expect column(tab, "flag") == ["Transfer too small", "Transfer too small"]
}

test "README.md's example runs as it's shown" {
  set_time_limit(120s)
  tab = open_tab("/")
  tab.click("New plan")
  tab.type("Stock name", "Dye")
  tab.type("Stock concentration", "1 mM")
  tab.type("Diluted with", "PBS")
  tab.click("Start")
  add(tab, "Stain", "100 uM", "960")
  add(tab, "Assay", "100 nM", "980")
  expect tab.texts(css(".problem"))
    == ["The transfer of 0.1 µL is too small for any of your pipettes."]

  tab.click(remedy("Insert an intermediate tube"))
  expect tab.is_visible("Ready. Every volume is within a pipette's range.")
  tab.click("Bench list")
  expect tab.texts(css(".supplies dd")) == ["119 µL", "2.1 mL", "±2.9%", "3 × 1.5 mL microtube"]
  expect tab.texts(css("tbody tr")) == [
    "1 Stain, 100 µM 1.5 mL microtube 891 µL P1000 99 µL P200 S Dye 990 µL ±1.7% at worst ±2.3%",
    "2 Intermediate 1, 5 µM 1.5 mL microtube 190 µL P200 10 µL P20 1 Stain 200 µL ±2.6% at worst ±5.1%",
    "3 Assay, 100 nM 1.5 mL microtube 980 µL P1000 20 µL P20 2 Intermediate 1 1 mL ±2.9% at worst ±6.9%",
  ]
}

test "the keys undo and redo, but leave a text field its own undo" {
  tab = open_tab("/")
  tab.click("Fix all")
  tab.press_in("New tube", "control+z")
  expect column(tab, "label").size == 12
  tab.click("Plan")
  tab.press("control+z")
  expect column(tab, "label").size == 9
  tab.press("control+shift+z")
  expect column(tab, "label").size == 12
}

test "the help opens and closes" {
  tab = open_tab("/")
  tab.click("Help")
  expect tab.is_visible("How it works")
  tab.click("Close")
  expect not tab.is_visible("How it works")
}

test "every screen fits a phone, where picking a tube brings its panel into sight" {
  set_time_limit(120s)
  tab = open_tab("/")
  tab.resize(360, 640)
  tab.click("Detection limit")
  expect tab.bounding_box(css(".inspector")).y < 320.0
  for name in ["Bench list", "Equipment", "Plan"] {
    tab.click(name)
    expect not tab.overflows_horizontally(css("html"))
  }
}

test "no screen changes the case of a name that a person gave, and nor does the printout" {
  set_time_limit(120s)
  var plan = Plan { ..plan_from(["mQ dye, 1 mM", "  mQ tube, 1 uM, 180"]), diluent: "mQ water" }
  for edit pipette in plan.kit.pipettes { pipette.name = "mQ {pipette.name}" }
  for edit vessel in plan.kit.vessels { vessel.name = "mQ {vessel.name}" }
  tab = open_plan(plan)
  tab.click(css(".plan-status p button"))
  for name in ["Plan", "Bench list", "Equipment"] {
    tab.click(name)
    for is_printing in [true, false] {
      tab.set_printing(is_printing)
      shown = tab.texts(css("main")).join(" ")
      expect shown.contains("mQ") and not shown.replace("mQ", "").lower_ascii().contains("mq")
    }
  }
}

test "the plan can still be worked on when the browser's storage is full" {
  tab = open_tab("/")
  tab.set_storage_full(true)
  tab.click("Fix all")
  expect column(tab, "label").size == 12
  tab.click("Undo")
  expect column(tab, "label").size == 9
}

test "clicking and typing at random breaks nothing" {
  set_time_limit(180s)
  open_tab("/").run_random_steps(150)
}

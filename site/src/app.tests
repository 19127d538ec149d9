import test_tabs { css, open_tab }
import ./helpers { plan_from }
import ./page_helpers { column, open_plan }
import ./plan { Plan }

with test_tabs

test "a first visit shows the example, with two tubes to fix" {
  tab = open_tab("/")
  expect column(tab, "label").size == 9
  expect column(tab, "flag") == ["Transfer too small", "Transfer too small"]
}

test "the keys undo and redo, but leave a text field its own undo" {
  tab = open_tab("/")
  tab.click("Fix all")
  tab.press_in("New tube", "control+z")
  expect column(tab, "label").size == 12
  tab.click("Plan")
  tab.press("control+z")
  expect column(tab, "label").size == 9
  tab.press("control+shift+z")
  expect column(tab, "label").size == 12
}

test "the help opens and closes" {
  tab = open_tab("/")
  tab.click("Help")
  expect tab.is_visible("How it works")
  tab.click("Close")
  expect not tab.is_visible("How it works")
}

test "every screen fits a phone, where picking a tube brings its panel into sight" {
  set_time_limit(120s)
  tab = open_tab("/")
  tab.resize(360, 640)
  tab.click("Detection limit")
  expect tab.bounding_box(css(".inspector")).y < 320.0
  for name in ["Bench list", "Equipment", "Plan"] {
    tab.click(name)
    expect not tab.overflows_horizontally(css("html"))
  }
}

test "no screen changes the case of a name that a person gave, and nor does the printout" {
  set_time_limit(120s)
  var plan = Plan { ..plan_from(["mQ dye, 1 mM", "  mQ tube, 1 uM, 180"]), diluent: "mQ water" }
  for edit pipette in plan.kit.pipettes { pipette.name = "mQ {pipette.name}" }
  for edit vessel in plan.kit.vessels { vessel.name = "mQ {vessel.name}" }
  tab = open_plan(plan)
  tab.click(css(".plan-status p button"))
  for name in ["Plan", "Bench list", "Equipment"] {
    tab.click(name)
    for is_printing in [true, false] {
      tab.set_printing(is_printing)
      shown = tab.texts(css("main")).join(" ")
      expect shown.contains("mQ") and not shown.replace("mQ", "").lower_ascii().contains("mq")
    }
  }
}

test "the plan can still be worked on when the browser's storage is full" {
  tab = open_tab("/")
  tab.set_storage_full(true)
  tab.click("Fix all")
  expect column(tab, "label").size == 12
  tab.click("Undo")
  expect column(tab, "label").size == 9
}

test "clicking and typing at random breaks nothing" {
  set_time_limit(180s)
  open_tab("/").run_random_steps(150)
}

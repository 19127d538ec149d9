import test_tabs { BrowserTab, role }
import ./helpers { ann_and_bo, plan_from, with_ticks }
import ./page_helpers { choose_text, column, enter, open_plan, open_sample, open_text, outline_of }

with test_tabs

// Its child has been made ten times as strong as its stock, as if by hand.
fn tampered() -> Text {
  json.encode(plan_from(["Dye, 1 mM", "  Ann, 7 uM"])).replace("7000000000", "10000000000000")
}

test "a new plan takes its kind of unit from its stock, and can be undone" {
  set_time_limit(120s)
  tab = open_sample()
  tab.click("Bench list")
  tab.click("New plan")
  tab.type("Stock name", "Eosin")
  enter(tab, "Stock concentration", "2")
  expect tab.texts(role(:alert)) == ["Give a unit, such as mM, mg/mL, × or %."]
  enter(tab, "Stock concentration", "2 mg/ml")
  expect tab.is_visible("Add the tubes that your experiments need.")

  tab.type("Need volume", "980")
  enter(tab, "At concentration", "50 ug/ml")
  expect column(tab, "strength") == ["2 mg/mL", "50 µg/mL"]
    and column(tab, "transfer")[1] == "25 µL"
  tab.click("Undo")
  tab.click("Undo")
  expect outline_of(tab) == "Dye .Ann ..Bo .Cy"
}

test "a saved copy opens again, and its equipment is only taken if that's asked for" {
  set_time_limit(120s)
  tab = open_sample()
  tab.click("Save a copy")
  expect tab.downloads()[0].name == "Dye dilutions.json"
  tab.click("Equipment")
  tab.click("Remove P20")
  tab.click("New plan")
  tab.click("load the example")
  expect column(tab, "label").size == 9

  open_text(tab, tab.downloads()[0].text())
  expect outline_of(tab) == "Dye .Ann ..Bo .Cy" and column(tab, "flag").size == 2
  tab.click("Use its equipment")
  expect column(tab, "flag").size == 1
}

test "a file that breaks the rules isn't opened" {
  tab = open_sample()
  choose_text(tab, tampered())
  expect tab.is_visible("That file isn't a plan that this page can use.")
  expect outline_of(tab) == "Dye .Ann ..Bo .Cy"
}

test "the page says so if the browser's own copy breaks the rules" {
  tab = open_sample()
  tab.store(:local, "plan", tampered())
  tab.reload()
  expect tab.has_text(role(:alert), "couldn't be read") and column(tab, "label").size == 9
}

test "a plan that's opened starts with no ticks, even if it was made before" {
  tab = open_sample()
  tab.click("Save a copy")
  tab.click("Bench list")
  tab.click("Made tube 1")
  open_text(tab, tab.downloads()[0].text())
  expect tab.is_visible("Opened the plan.") and not tab.is_checked("Made tube 1")
}

test "a saved copy has nothing that's been made or taken, and nor does a file once it's opened" {
  var started = with_ticks(ann_and_bo(), [1, 2])
  started.family = rack.make_again(started.family, 1)
  tab = open_plan(started)
  tab.click("Save a copy")
  expect tab.downloads()[0].text() == json.encode(ann_and_bo())
  tab.click("Bench list")
  expect tab.is_visible("Clear ticks")
  open_text(tab, json.encode(started))
  expect tab.is_visible("Opened the plan.") and not tab.is_visible("Clear ticks")
}

test "a file in which two tubes share an id isn't opened" {
  tab = open_sample()
  text = json.encode(plan_from(["Dye, 1 mM", "  Di, 100 uM", "  Ed, 100 uM"]))
  choose_text(tab, text.replace(`"id":3`, `"id":2`))
  expect tab.is_visible("That file isn't a plan that this page can use.")
  expect outline_of(tab) == "Dye .Ann ..Bo .Cy"
  open_text(tab, text)
  expect outline_of(tab) == "Dye .Di .Ed"
}

const warning = "This replaces the plan that's open, and its ticks. Undo can bring them back until the page is reloaded."

fn eosin() -> Text {
  json.encode(plan_from(["Eosin, 1 mM", "  Ann, 100 uM, 960"]))
}

fn fluorescein() -> Plan {
  plan_from(["Fluorescein, 1 mM", "  Ann, 100 uM, 960", "    Bo, 10 uM, 160"])
}

test "Open asks first, and only Replace takes the plan and its ticks" {
  set_time_limit(120s)
  tab = open_plan(with_ticks(fluorescein(), [1]))
  tab.click("Bench list")
  choose_text(tab, eosin())
  expect tab.is_visible(warning)
  tab.click("Cancel")
  expect not tab.is_visible(warning) and tab.is_disabled("Undo")
  tab.reload()
  tab.click("Bench list")
  expect tab.is_visible("Fluorescein, 1 mM") and tab.is_checked("Made tube 1")

  choose_text(tab, eosin())
  tab.click("Replace")
  expect tab.is_visible("Eosin, 1 mM") and not tab.is_checked("Made tube 1")
  tab.click("Undo")
  expect tab.is_visible("Fluorescein, 1 mM") and tab.is_checked("Made tube 1")
}

test "Escape declines too, and the same file can then be chosen again" {
  set_time_limit(120s)
  tab = open_plan(with_ticks(fluorescein(), [1]))
  tab.click("Bench list")
  choose_text(tab, eosin())
  tab.press("escape")
  expect not tab.is_visible(warning) and tab.is_disabled("Undo")
  expect tab.is_visible("Fluorescein, 1 mM") and tab.is_checked("Made tube 1")
  choose_text(tab, eosin())
  expect tab.is_visible(warning)
}

test "a file that's declined leaves the last one's offer of equipment" {
  set_time_limit(120s)
  tab = open_sample()
  var saved = plan_from(["Eosin, 1 mM", "  Ann, 100 uM, 960"])
  saved.kit.error_limit = 1
  open_text(tab, json.encode(saved))
  choose_text(tab, eosin())
  tab.click("Cancel")
  tab.click("Use its equipment")
  expect column(tab, "flag") == ["Imprecise"]
}

test "the keys don't change the plan behind the question" {
  set_time_limit(120s)
  tab = open_sample()
  open_text(tab, eosin())
  choose_text(tab, eosin())
  tab.press("control+z")
  tab.click("Cancel")
  expect outline_of(tab) == "Eosin .Ann"
}

test "a file that isn't a plan gets its notice, and no question" {
  tab = open_sample()
  choose_text(tab, "hello")
  expect tab.is_visible("That file isn't a plan that this page can use.")
  expect not tab.is_visible(warning) and outline_of(tab) == "Dye .Ann ..Bo .Cy"
}

test "New plan gives the same warning as Open" {
  tab = open_sample()
  tab.click("New plan")
  expect tab.has_text(role(:dialog), "{warning} Your equipment stays. Or load the example.")
}

// What one click and a double click do, all over the page.
import json
import test_tabs { BoundingBox, BrowserTab, css }
import ./helpers { ann_and_bo, plan_from, with_ticks, with_tube }
import ./page_helpers {
  add, column, open_dye, open_lines, open_plan, open_sample, open_ticked, outline_of, press, remedy,
  toggle, tube_row,
}
import ./plan { Plan }

with test_tabs

type Scene = suggestions | fix_all | made_tube | bench | equipment | pasted_list

// Ann is ticked and runs short, Bo waits for it, and Cy has a choice of suggestions.
fn busy_plan() -> Plan {
  plan = plan_from(["Dye, 1 mM", "  Ann, 100 uM, 160", "  Cy, 1 uM, 180"])
  with_tube(with_ticks(plan, [1]), 1, "Bo, 50 uM, 380")
}

// Ann is still imprecise after its first suggestion, and then has another.
fn twice_fixable_plan() -> Plan {
  var plan = plan_from(["Dye, 10 mM", "  Ann, 100 nM, 1480"])
  plan.kit.error_limit = 2
  plan
}

fn plan_for(scene: Scene) -> Plan {
  var plan = if scene == :fix_all { twice_fixable_plan() } else { busy_plan() }
  if scene == :equipment {
    plan.kit.pipettes.truncate(2)
    plan.kit.vessels.truncate(2)
  }

  plan
}

// Starts the scene afresh, with nothing to undo.
fn show(tab: BrowserTab, scene: Scene) {
  tab.store(:local, "plan", json.encode(plan_for(scene)))
  tab.reload()
  match scene {
    :suggestions => tab.click(tube_row("Cy"))
    :fix_all => {}
    :made_tube => tab.click(tube_row("Ann"))
    :bench => tab.click("Bench list")
    :equipment => tab.click("Equipment")
    :pasted_list => {
      tab.click("Paste a list")
      tab.type("Tubes to add", "Di, 100 uM, 180")
    }
  }
}

// The window is large enough that nothing scrolls.
fn open_scene(scene: Scene) -> BrowserTab {
  tab = open_plan(plan_for(scene))
  tab.resize(1400, 1400)
  show(tab, scene)
  tab
}

// The plan that's left by a press at the middle of a box, which is inside the element `area`.
fn plan_after(tab: BrowserTab, area: Str, box: BoundingBox, is_double: Bool) -> Text? {
  frame = tab.bounding_box(css(area))
  tab.point_at(css(area), box.x + box.width / 2.0 - frame.x, box.y + box.height / 2.0 - frame.y)
  if is_double {
    tab.double_click(css(area))
  } else {
    tab.pointer_down()
    tab.pointer_up()
  }

  tab.stored(:local, "plan")
}

// It finds the controls by itself, so it covers those that are added later too.
test "a double click on any control leaves the plan as one click does" {
  set_time_limit(180s)
  scene = each(Scene.all)
  tab = open_scene(scene)
  area = if scene == :pasted_list { "dialog" } else { "main" }
  start = tab.stored(:local, "plan")
  var changes = 0
  for box in tab.bounding_boxes(css("{area} :is(button, [type=checkbox])")) {
    show(tab, scene)
    once = plan_after(tab, area, box, is_double: false)
    show(tab, scene)
    expect plan_after(tab, area, box, is_double: true) == once
    if once != start { changes += 1 }
  }

  expect changes > 0
}

test "no words on the bench list change the plan when they're clicked" {
  set_time_limit(120s)
  tab = open_scene(:bench)
  start = tab.stored(:local, "plan")
  for box in tab.bounding_boxes(css("tbody :is(strong, small, span, .amount)")) {
    expect plan_after(tab, "main", box, is_double: false) == start
  }
}

test "a double click on Undo or Redo is two steps" {
  set_time_limit(120s)
  tab = open_scene(:bench)
  for number in [2, 3] { tab.click("Made tube {number}") }
  tab.double_click("Undo")
  expect tab.is_visible("1 of 3 made")
  tab.double_click("Redo")
  expect tab.is_visible("3 of 3 made")
}

test "a double click takes only the suggestion that was clicked" {
  set_time_limit(120s)
  tab = open_dye()

  // A shorter window would scroll, and the second click would miss the suggestions.
  tab.resize(1400, 1000)
  add(tab, "Ann", "1 uM", "180", from: "Dye")
  tab.double_click(remedy("Make 2 mL instead"))
  expect outline_of(tab) == "Dye .Ann" and column(tab, "make") == ["22 µL", "2 mL"]
  expect tab.texts(css(".mixing dd"))[..2] == ["2 µL", "1998 µL"]
  tab.click("Undo")
  expect column(tab, "make")[1] == "200 µL"
}

test "a double click on Fix all is one press, though a second press would do more" {
  set_time_limit(120s)
  tab = open_plan(twice_fixable_plan())
  tab.double_click("Fix all")
  once = tab.stored(:local, "plan")
  tab.click("Undo")
  expect tab.is_disabled("Undo")
  tab.click("Fix all")
  expect tab.stored(:local, "plan") == once
  tab.click("Fix all")
  expect tab.stored(:local, "plan") != once
}

test "a double click removes one tube" {
  tab = open_lines(["Dye, 1 mM", "  Ann, 500 uM", "    Bo, 50 uM, 180"])
  tab.click(tube_row("Bo"))
  tab.double_click("Remove tube")
  expect column(tab, "name") == ["Dye", "Ann Unused"]
}

test "a double click removes one pipette" {
  tab = open_sample()
  tab.click("Equipment")
  tab.double_click("Remove P200")
  expect tab.texts(css(".details strong"))[..2] == ["P20", "P1000"]
}

test "a double click on Make again throws away one tube" {
  set_time_limit(120s)
  tab = open_ticked(ann_and_bo(), [1, 2])
  tab.click("Bench list")
  tab.double_click(css("tbody tr:nth-child(1) button", text: "Make again"))
  expect not tab.is_checked("Made tube 1") and tab.is_checked("Made tube 2")
}

// Ann is ticked as 180 µL, and then Bo asks for 200 µL of it.
fn open_with_ann_short() -> BrowserTab {
  tab = open_dye()
  add(tab, "Ann", "100 uM", "160", from: "Dye")
  toggle(tab, [1])
  add(tab, "Bo", "50 uM", "380", from: "Ann")
  tab.click("Bench list")
  tab
}

fn expect_ann_made_as(tab: BrowserTab, diluent: Str, transfer: Str, makes: Str) {
  expect tab.is_checked("Made tube 1")
  expect tab.texts(css("tbody tr:nth-child(1) .amount"))[..3] == [diluent, transfer, makes]
  expect tab.texts(css(".warnings")) == ["Ann is 200 µL short.", "Ann is 200 µL short."]
}

test "a bench line's words neither tick nor untick it" {
  set_time_limit(120s)
  tab = open_with_ann_short()
  tab.click(css("#name-1"))
  expect_ann_made_as(tab, "162 µL", "18 µL", "180 µL")
  tab.double_click(css("#name-1"))
  expect_ann_made_as(tab, "162 µL", "18 µL", "180 µL")
  tab.double_click(css("#name-2"))
  expect not tab.is_checked("Made tube 2")
}

test "a double click on a bench line's box counts as one click" {
  set_time_limit(120s)
  tab = open_with_ann_short()
  tab.double_click("Made tube 1")
  expect not tab.is_checked("Made tube 1")
  tab.click("Undo")
  expect_ann_made_as(tab, "162 µL", "18 µL", "180 µL")
  tab.double_click("Made tube 2")
  expect tab.is_checked("Made tube 2")
}

test "a double click on a bench line's words doesn't forget a spill" {
  set_time_limit(120s)
  tab = open_dye()
  add(tab, "Ann", "100 uM", "160", from: "Dye")
  add(tab, "Bo", "50 uM", "380", from: "Ann")
  toggle(tab, [1, 2])
  press(tab, "Bo", "Make again")
  tab.click("Bench list")
  tab.double_click(css("#name-1"))
  expect_ann_made_as(tab, "342 µL", "38 µL", "380 µL")
}

test "two separate clicks on a box both count, and so do two presses of Space" {
  set_time_limit(120s)
  tab = open_with_ann_short()
  for is_made in [true, false] {
    tab.click("Made tube 2")
    expect tab.is_checked("Made tube 2") == is_made
  }

  for is_made in [true, false] {
    tab.press_in("Made tube 2", "space")
    expect tab.is_checked("Made tube 2") == is_made
  }
}

import json
import test_tabs { BoundingBox, BrowserTab, css }
import ./helpers { plan_from, with_ticks, with_tube }
import ./page_helpers { open_plan, tube_row, twice_fixable_plan }
import ./plan { Plan }

with test_tabs

type Scene = suggestions | fix_all | made_tube | bench | equipment | pasted_list

// Ann is ticked and runs short, Bo waits for it, and Cy has a choice of suggestions.
fn busy_plan() -> Plan {
  plan = plan_from(["Dye, 1 mM", "  Ann, 100 uM, 160", "  Cy, 1 uM, 180"])
  with_tube(with_ticks(plan, [1]), 1, "Bo, 50 uM, 380")
}

fn plan_for(scene: Scene) -> Plan {
  var plan = if scene == :fix_all { twice_fixable_plan() } else { busy_plan() }
  if scene == :equipment {
    plan.kit.pipettes.truncate(2)
    plan.kit.vessels.truncate(2)
  }

  plan
}

// Starts the scene afresh, with nothing to undo.
fn show(tab: BrowserTab, scene: Scene) {
  tab.store(:local, "plan", json.encode(plan_for(scene)))
  tab.reload()
  match scene {
    :suggestions => tab.click(tube_row("Cy"))
    :fix_all => {}
    :made_tube => tab.click(tube_row("Ann"))
    :bench => tab.click("Bench list")
    :equipment => tab.click("Equipment")
    :pasted_list => {
      tab.click("Paste a list")
      tab.type("Tubes to add", "Di, 100 uM, 180")
    }
  }
}

// The window is large enough that nothing scrolls.
fn open_scene(scene: Scene) -> BrowserTab {
  tab = open_plan(plan_for(scene))
  tab.resize(1400, 1400)
  show(tab, scene)
  tab
}

// The plan that's left by a press at the middle of a box, which is inside the element `area`.
fn plan_after(tab: BrowserTab, area: Str, box: BoundingBox, is_double: Bool) -> Text? {
  frame = tab.bounding_box(css(area))
  tab.point_at(css(area), box.x + box.width / 2.0 - frame.x, box.y + box.height / 2.0 - frame.y)
  if is_double {
    tab.double_click(css(area))
  } else {
    tab.pointer_down()
    tab.pointer_up()
  }

  tab.stored(:local, "plan")
}

// It finds the controls by itself, so it covers those that are added later too.
test "a double click on any control leaves the plan as one click does" {
  set_time_limit(180s)
  scene = each(Scene.all)
  tab = open_scene(scene)
  area = if scene == :pasted_list { "dialog" } else { "main" }
  start = tab.stored(:local, "plan")
  var changes = 0
  for box in tab.bounding_boxes(css("{area} :is(button, [type=checkbox])")) {
    show(tab, scene)
    once = plan_after(tab, area, box, is_double: false)
    show(tab, scene)
    expect plan_after(tab, area, box, is_double: true) == once
    if once != start { changes += 1 }
  }

  expect changes > 0
}

test "no words on the bench list change the plan when they're clicked" {
  set_time_limit(120s)
  tab = open_scene(:bench)
  start = tab.stored(:local, "plan")
  for box in tab.bounding_boxes(css("tbody :is(strong, small, span, .amount)")) {
    expect plan_after(tab, "main", box, is_double: false) == start
  }
}

test "a double click on Undo or Redo is two steps" {
  set_time_limit(120s)
  tab = open_scene(:bench)
  for number in [2, 3] { tab.click("Made tube {number}") }
  tab.double_click("Undo")
  expect tab.is_visible("1 of 3 made")
  tab.double_click("Redo")
  expect tab.is_visible("3 of 3 made")
}

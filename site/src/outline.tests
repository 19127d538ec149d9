import test_tabs { css, open_tab }
import ./helpers { draw_plan, draw_started_plan }
import ./page_helpers {
  anns_warnings, column, open_plan, open_sample, outline_of, troubled_plan, tube_row,
}

with test_tabs

test "the outline shows what to make of each tube" {
  tab = open_sample()
  expect outline_of(tab) == "Dye .Ann ..Bo .Cy"
  expect column(tab, "strength") == ["1 mM", "100 µM", "10 µM", "1 µM"]
  expect column(tab, "needed") == ["", "960 µL", "160 µL", "180 µL"]
  expect column(tab, "make") == ["120.2 µL", "1 mL", "180 µL", "200 µL"]
  expect column(tab, "transfer") == ["", "100 µL", "18 µL", "0.2 µL"]
  expect column(tab, "error") == ["", "±1.6%", "±2.1%", "unknown"]
  expect column(tab, "name") == ["Dye", "Ann", "Bo", "Cy Transfer too small"]
}

test "every flag shows in the outline, in the tube's panel and in the summary" {
  tab = open_plan(troubled_plan())
  expect column(tab, "name") == [
    "Dye Not enough stock",
    "Ann Transfer too small Diluent too large No vessel fits",
    "Bo Imprecise",
    "Cy Imprecise Unused",
    "Di",
    "Ed",
  ]
  expect tab.texts(css(".plan-status p button")) == ["Dye", "Ann", "Bo", "Cy"]
  expect tab.is_visible("4 tubes need attention")
  tab.click(tube_row("Ann"))
  expect tab.texts(css(".problem")) == anns_warnings
}

test "on a phone, a tube with three flags still shows its name" {
  tab = open_plan(troubled_plan())
  tab.resize(360, 640)
  expect tab.bounding_box(tube_row("Ann")).width >= 15.0
}

test "every tube shows its name and all its badges, however deep it is and at any width" {
  set_time_limit(120s)
  seed = u32(each(0..6))
  tab = open_plan(if seed < 4 { draw_plan(seed, 25) } else { draw_started_plan(seed, 25) })
  for width in [320, 360, 600, 760, 1000, 1280] {
    tab.resize(width, 900)
    names = tab.bounding_boxes(css(".tube-line .name"))
    expect tab.bounding_boxes(css(".tube-line .label")).all(label => label.width >= 15.0)
    for badge in tab.bounding_boxes(css(".tube-line .badge")) {
      name = names.min_by(it => (it.y - badge.y).abs()) else panic("there's a stock")
      expect badge.width >= 15.0 and badge.x + badge.width <= name.x + name.width + 1.0
    }
  }
}

test "dragging a tube onto another makes it from that one, until it's undone" {
  tab = open_sample()
  tab.drag(tube_row("Cy"), tube_row("Bo"))
  expect outline_of(tab) == "Dye .Ann ..Bo ...Cy"
  expect column(tab, "make") == ["120 µL", "1 mL", "200 µL", "200 µL"]
  expect tab.count(css(".flag")) == 0

  tab.click("Undo")
  expect outline_of(tab) == "Dye .Ann ..Bo .Cy" and tab.is_disabled("Undo")
  tab.click("Redo")
  tab.reload()
  expect outline_of(tab) == "Dye .Ann ..Bo ...Cy"
}

test "a tube can't be dragged under a weaker one" {
  tab = open_sample()
  tab.drag(tube_row("Bo"), tube_row("Cy"))
  expect tab.is_visible("Bo (10 µM) would be stronger than its parent, Cy (1 µM).")
  expect outline_of(tab) == "Dye .Ann ..Bo .Cy"
}

test "the keys move a tube, but not out from under the stock" {
  tab = open_sample()
  tab.click(tube_row("Bo"))
  tab.press("alt+shift+left")
  expect outline_of(tab) == "Dye .Ann .Bo .Cy"
  tab.press("alt+shift+left")
  expect tab.is_visible("Every tube has to descend from the stock.")
  expect outline_of(tab) == "Dye .Ann .Bo .Cy"
}

test "another tab's change shows here, and can't be undone from here" {
  tab = open_sample()
  tab.drag(tube_row("Cy"), tube_row("Bo"))
  other = open_tab("/")
  other.drag(tube_row("Cy"), tube_row("Ann"))
  expect outline_of(tab) == "Dye .Ann ..Bo ..Cy" and tab.is_disabled("Undo")
}

// What the page tests share.
import json
import test_tabs { BrowserTab, css, open_tab }
import ./helpers { plan_from }
import ./plan { Plan }

pub fn open_plan(plan: Plan) -> BrowserTab {
  tab = open_tab("/")
  tab.store(:local, "plan", json.encode(plan))
  tab.reload()
  tab
}

pub fn open_lines(lines: [Str]) -> BrowserTab { open_plan(plan_from(lines)) }

// Cy's transfer is too small, and the others are fine.
pub fn open_sample() -> BrowserTab {
  open_lines(["Dye, 1 mM", "  Ann, 100 uM, 960", "    Bo, 10 uM, 160", "  Cy, 1 uM, 180"])
}

// Types in a field, and ends the entry.
pub fn enter(tab: BrowserTab, field: Str, text: Str) {
  tab.type(field, text)
  tab.press("enter")
}

pub fn tube_row(name: Str) -> Text { css(".tube-line .label", text: name) }

// One of the outline's columns, from top to bottom.
pub fn column(tab: BrowserTab, class: Str) -> List<Text> { tab.texts(css(".tube-line .{class}")) }

// The outline's names, with a dot for each level that they're indented.
pub fn outline_of(tab: BrowserTab) -> Text {
  column(tab, "label")
    .map(name => {
      level = tab.attribute(css("[role=treeitem]", showing: name), "aria-level")?.to_int() else 0
      ".".repeat(level - 1) + name
    })
    .join(" ")
}

// What the page tests share.
import json
import test_tabs { BrowserTab, css, open_tab }
import ./helpers { plan_from }
import ./plan { Plan }

pub fn open_plan(plan: Plan) -> BrowserTab {
  tab = open_tab("/")
  tab.store(:local, "plan", json.encode(plan))
  tab.reload()
  tab
}

pub fn open_lines(lines: [Str]) -> BrowserTab { open_plan(plan_from(lines)) }

pub fn tube_row(name: Str) -> Text { css(".tube-line .label", text: name) }

// One of the outline's columns, from top to bottom.
pub fn column(tab: BrowserTab, class: Str) -> List<Text> { tab.texts(css(".tube-line .{class}")) }

// The outline's names, with a dot for each level that they're indented.
pub fn outline_of(tab: BrowserTab) -> Text {
  column(tab, "label")
    .map(name => {
      level = tab.attribute(css("[role=treeitem]", showing: name), "aria-level")?.to_int() else 0
      ".".repeat(level - 1) + name
    })
    .join(" ")
}

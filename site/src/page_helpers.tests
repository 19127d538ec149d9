// What the page tests share.
import json
import test_tabs { BrowserTab, css, open_tab }
import ./helpers { Row, plan_from, rows_of, volume }
import ./plan { Plan }

pub fn open_plan(plan: Plan) -> BrowserTab {
  tab = open_tab("/")
  tab.store(:local, "plan", json.encode(plan))
  tab.reload()
  tab
}

pub fn open_lines(lines: [Str]) -> BrowserTab { open_plan(plan_from(lines)) }

pub fn open_dye() -> BrowserTab {
  open_plan(Plan { ..plan_from(["Dye, 1 mM"]), diluent: "PBS" })
}

// Opens the plan and ticks these steps, each as a step for Undo. It ends on the Plan screen.
pub fn open_ticked(plan: Plan, numbers: [Int]) -> BrowserTab {
  tab = open_plan(plan)
  toggle(tab, numbers)
  tab
}

// Cy's transfer is too small, and the others are fine.
pub fn open_sample() -> BrowserTab {
  open_lines(["Dye, 1 mM", "  Ann, 100 uM, 960", "    Bo, 10 uM, 160", "  Cy, 1 uM, 180"])
}

// It has every kind of flag. Ann has three at once, and Di and Ed have none.
pub fn troubled_plan() -> Plan {
  plan = plan_from([
    "Dye, 1 mM",
    "  Ann, 1 nM, 295 mL",
    "  Bo, 10 uM, 160",
    "    Cy, 10 uM",
    "  Di, 100 uM, 960",
    "    Ed, 10 uM, 160",
  ])
  Plan { ..plan, diluent: "PBS", stock_on_hand: volume("50") }
}

pub const anns_warnings: List<Text> = [
  "The transfer of 0.3 µL is too small for any of your pipettes.",
  "The 300 mL of PBS is too large for any of your pipettes. It would take 12 equal fills of the 25 mL pipette.",
  "None of your vessels holds 300.0003 mL.",
]

// Types in a field, and ends the entry.
pub fn enter(tab: BrowserTab, field: Str, text: Str) {
  tab.type(field, text)
  tab.press("enter")
}

// Gives Open a file that has this text.
pub fn choose_text(tab: BrowserTab, text: Str) {
  tab.add_file("plan.json", "application/json", text.bytes)
  tab.type(css("input[type=file]"), "plan.json")
}

pub fn open_text(tab: BrowserTab, text: Str) {
  choose_text(tab, text)
  tab.click("Replace")
}

pub fn tube_row(name: Str) -> Text { css(".tube-line .label", text: name) }

pub fn remedy(title: Str) -> Text { css(".remedy strong", text: title) }

pub fn set(tab: BrowserTab, tube: Str, field: Str, text: Str) {
  tab.click(tube_row(tube))
  enter(tab, field, text)
}

// Presses a button in the tube's panel.
pub fn press(tab: BrowserTab, tube: Str, button: Str) {
  tab.click(tube_row(tube))
  tab.click(button)
}

// Without `from`, the form keeps the parent that it has, which is "Best parent" at first.
pub fn add(tab: BrowserTab, name: Str, strength: Str, need: Str, from: Str? = none) {
  tab.type("New tube", name)
  tab.type("At concentration", strength)
  tab.type("Need volume", need)
  if from is some(parent) { tab.type("From", parent) }
  tab.click("Add")
}

pub fn paste_list(tab: BrowserTab, lines: Str) {
  tab.click("Paste a list")
  tab.type("Tubes to add", lines)
  tab.click("Add tubes")
}

// Ticks or unticks these steps, and goes back to the Plan screen.
pub fn toggle(tab: BrowserTab, numbers: [Int]) {
  tab.click("Bench list")
  for number in numbers { tab.click("Made tube {number}") }
  tab.click("Plan")
}

// The tubes that are ticked. It opens the bench list to look.
pub fn ticked(tab: BrowserTab) -> List<Text> {
  tab.click("Bench list")
  tab.texts(css(".made strong"))
}

// Presses Download CSV, and stays on the bench list.
pub fn downloaded(tab: BrowserTab) -> List<Row> {
  tab.click("Bench list")
  tab.click("Download CSV")
  file = tab.downloads().last() else panic("it has just been downloaded")
  rows_of(file.text())
}

// The tube's Spare, and its warnings.
pub fn left_in(tab: BrowserTab, tube: Str) -> Text {
  tab.click(tube_row(tube))
  spare = tab.texts(css(".contents dl div")).filter(it => it.starts_with("Spare"))
  (spare + tab.texts(css(".problem"))).join(" ")
}

// One of the outline's columns, from top to bottom.
pub fn column(tab: BrowserTab, class: Str) -> List<Text> { tab.texts(css(".tube-line .{class}")) }

// The outline's names, with a dot for each level that they're indented.
pub fn outline_of(tab: BrowserTab) -> Text {
  column(tab, "label")
    .map(name => {
      level = tab.attribute(css("[role=treeitem]", showing: name), "aria-level")?.to_int() else 0
      ".".repeat(level - 1) + name
    })
    .join(" ")
}

// Ticking, unticking and Make again, through the page.
import json
import random
import test_tabs { BrowserTab, css, open_tab }
import ./helpers { ann_and_bo, plan_from }
import ./page_helpers {
  add, column, enter, left_in, open_lines, open_plan, open_sample, open_text, open_ticked,
  outline_of, press, set, ticked, toggle, tube_row,
}
import ./plan { Plan }

with test_tabs

// Ann and Bo are alike, and have some to spare, so no volume depends on which Cy is made from.
fn twins() -> Plan {
  plan_from(["Dye, 1 mM", "  Ann, 100 uM, 1060", "  Bo, 100 uM, 1060", "    Cy, 10 uM, 160"])
}

const all_three: List<Text> = ["Ann, 100 µM", "Bo, 100 µM", "Cy, 10 µM"]

// The transfer, the diluent and the likely error in the tube's panel.
fn mix_of(tab: BrowserTab, tube: Str) -> List<Text> {
  tab.click(tube_row(tube))
  tab.texts(css(".mixing dd"))
}

fn stock_need(tab: BrowserTab) -> Text { column(tab, "make")[0] }

// Asking for more of a made tube.

test "a late request runs a made tube short, and Fix all makes it from the stock instead" {
  set_time_limit(120s)
  tab = open_ticked(ann_and_bo(), [1])
  expect left_in(tab, "Ann") == "Spare 62 µL" and tab.texts(css(".inspector .badge")) == ["Made"]
  add(tab, "Cy", "10 uM", "480", from: "Ann")
  expect left_in(tab, "Ann") == "Spare 12 µL" and column(tab, "flag") == []
  set(tab, "Cy", "Volume needed", "980")
  expect mix_of(tab, "Ann") == ["110 µL", "990 µL", "±1.5%"] and stock_need(tab) == "130 µL"
  expect column(tab, "name") == ["Dye", "Ann Made Runs short", "Bo", "Cy Parent runs out"]
  expect tab.texts(css(".plan-status p button")) == ["Ann", "Cy"]
  expect tab.count(css(".node.flagged")) == 2

  tab.click("Bench list")
  expect tab.texts(css(".warnings")) == ["Ann is 38 µL short.", "Ann is 38 µL short."]
  tab.click("Download CSV")
  expect tab.downloads()[0].text().lines() == [
    "Step,Tube,Concentration,Vessel,Diluent name,Diluent,Diluent with,Transfer,Transfer with,From step,From,From concentration,Makes,Likely error,Worst error,Warnings,Made",
    "1,Ann,100 µM,1.5 mL microtube,PBS,990 µL,P1000,110 µL,P200,0,Dye,1 mM,1.1 mL,±1.5%,±2.0%,Ann is 38 µL short.,yes",
    "2,Bo,10 µM,1.5 mL microtube,PBS,162 µL,P200,18 µL,P20,1,Ann,100 µM,180 µL,±2.0%,±4.0%,,",
    "3,Cy,10 µM,1.5 mL microtube,PBS,900 µL,P1000,100 µL,P200,1,Ann,100 µM,1 mL,±2.2%,±4.3%,Ann is 38 µL short.,",
  ]

  tab.click("Plan")
  expect left_in(tab, "Cy") == "Ann is 38 µL short." and tab.is_visible("Make it from Dye")
  expect left_in(tab, "Ann") == "Ann is 38 µL short." and tab.count(css(".remedy")) == 0
  expect tab.texts(css(".advice")) == ["It's already made. Press Make again to change it."]
  tab.click("Fix all")
  expect outline_of(tab) == "Dye .Ann ..Bo .Cy" and mix_of(tab, "Cy")[..2] == ["10 µL", "990 µL"]
  expect column(tab, "name") == ["Dye", "Ann Made", "Bo", "Cy"]
  expect left_in(tab, "Ann") == "Spare 62 µL" and stock_need(tab) == "140 µL"
}

test "Best parent uses a made tube's spare, but only if there's enough" {
  set_time_limit(120s)
  tab = open_ticked(ann_and_bo(), [1, 2])
  add(tab, "Di", "1 uM", "980", from: "Best parent")
  expect outline_of(tab) == "Dye .Ann ..Bo ..Di" and mix_of(tab, "Di")[0] == "10 µL"
  expect left_in(tab, "Ann") == "Spare 52 µL"

  tab.click("Undo")
  set(tab, "Ann", "Volume needed", "1055")
  add(tab, "Di", "1 uM", "980", from: "Best parent")
  expect left_in(tab, "Ann") == "Spare 7 µL" and outline_of(tab) == "Dye .Ann ..Bo .Di"
  expect column(tab, "name") == ["Dye", "Ann Made", "Bo Made", "Di Transfer too small"]

  tab.click("Fix all")
  expect column(tab, "flag") == [] and column(tab, "name")[1..3] == ["Ann Made", "Bo Made"]
  expect mix_of(tab, "Ann")[..2] == ["110 µL", "990 µL"]
  expect mix_of(tab, "Bo")[..2] == ["18 µL", "162 µL"]
}

test "a tube that's asked for more stays ticked, as does its child" {
  set_time_limit(120s)
  tab = open_ticked(twins(), [1, 2, 3])
  tab.click(tube_row("Bo"))
  enter(tab, "Volume needed", "4 mL")
  expect tab.texts(css(".problem")) == ["Bo is 2.938 mL short."] and ticked(tab) == all_three
}

test "a tube that was made stays ticked if the plan now needs more of it" {
  tab = open_sample()
  tab.click("Bench list")
  tab.click("Made tube 1")
  tab.click("Made tube 3")
  tab.click("Plan")
  tab.click(tube_row("Bo"))
  enter(tab, "Volume needed", "4 mL")
  tab.click("Bench list")
  expect tab.is_checked("Made tube 1") and tab.is_checked("Made tube 3")
  expect tab.texts(css(".warnings"))[..2] == ["Ann is 390 µL short.", "Ann is 390 µL short."]
  tab.click("Undo")
  expect tab.is_checked("Made tube 1") and tab.count(css(".warnings")) == 1
}

// Make again, and removing a made tube.

test "each spill takes another transfer, which Undo gives back and a reload doesn't" {
  set_time_limit(120s)
  tab = open_ticked(ann_and_bo(), [1])
  for left in ["Spare 44 µL", "Spare 26 µL", "Spare 8 µL", "Ann is 10 µL short."] {
    tab.click("Bench list")
    tab.click("Made tube 2")
    tab.click(css("tbody tr:nth-child(2) button", text: "Make again"))
    expect tab.is_focused("Made tube 2") and not tab.is_checked("Made tube 2")
    tab.click("Plan")
    expect left_in(tab, "Ann") == left
  }

  expect column(tab, "name") == ["Dye", "Ann Made Runs short", "Bo Parent runs out"]
  tab.click("Undo")
  for _ in 0..2 {
    expect column(tab, "name") == ["Dye", "Ann Made", "Bo Made"]
    expect left_in(tab, "Ann") == "Spare 8 µL"
    tab.reload()
  }
}

test "a tube that's too small is made again, and owes nothing to what came out of the old one" {
  set_time_limit(120s)
  tab = open_ticked(ann_and_bo(), [1, 2])
  set(tab, "Ann", "Volume needed", "1280")
  expect left_in(tab, "Ann") == "Ann is 218 µL short."
  expect column(tab, "name") == ["Dye", "Ann Made Runs short", "Bo Made"]

  press(tab, "Ann", "Make again")
  expect column(tab, "name") == ["Dye", "Ann", "Bo Made"] and not tab.is_visible("Make again")
  expect mix_of(tab, "Ann") == ["130 µL", "1.17 mL", "±3.3%"] and stock_need(tab) == "260 µL"
  expect mix_of(tab, "Bo") == ["18 µL", "162 µL", "±2.0%"]

  toggle(tab, [1])
  expect column(tab, "name") == ["Dye", "Ann Made", "Bo Made"]
  toggle(tab, [2])
  expect left_in(tab, "Ann") == "Ann is 18 µL short."
}

test "a removed or discarded tube's transfer stays taken, until the ticks are cleared" {
  set_time_limit(120s)
  tab = open_ticked(ann_and_bo(), [1, 2])
  press(tab, "Bo", "Remove tube")
  expect left_in(tab, "Ann") == "Spare 62 µL"
  tab.click("Undo")
  toggle(tab, [2])
  press(tab, "Bo", "Remove tube")
  expect left_in(tab, "Ann") == "Spare 80 µL"

  press(tab, "Ann", "Make again")
  expect column(tab, "name") == ["Dye", "Ann"] and stock_need(tab) == "240 µL"
  tab.click("Bench list")
  tab.click("Clear ticks")
  expect tab.texts(css(".supplies dd"))[0] == "130 µL" and not tab.is_visible("Clear ticks")
  tab.click("Undo")
  expect tab.texts(css(".supplies dd"))[0] == "240 µL"
}

test "a printout has no Make again button" {
  set_time_limit(120s)
  tab = open_ticked(ann_and_bo(), [1])
  tab.click("Bench list")
  expect tab.is_visible("Make again")
  tab.set_printing(true)
  expect not tab.is_visible("Make again")
}

test "a new tube doesn't get the tick of one just like it that was removed" {
  set_time_limit(120s)
  tab = open_ticked(twins(), [1, 2, 3])
  tab.click(tube_row("Ann"))
  tab.click("Remove tube")
  add(tab, "Di", "100 uM", "1060")
  expect column(tab, "label") == ["Dye", "Bo", "Cy", "Di"]
  expect ticked(tab) == ["Bo, 100 µM", "Cy, 10 µM"]
}

// Edits that are refused.

// Waits for the notice to go, so that the next one can't be mistaken for it.
fn expect_notice(tab: BrowserTab, notice: Str) {
  expect tab.is_visible(notice)
  tab.hover(css("h1"))
  test_tabs.wait(20s)
  expect not tab.is_visible(notice) and tab.is_disabled("Undo")
}

test "what would undo a made tube is refused, and leaves nothing to undo" {
  set_time_limit(120s)
  tab = open_plan(ann_and_bo())
  tab.click("Bench list")
  tab.click("Made tube 2")
  expect not tab.is_checked("Made tube 2")
  expect_notice(tab, "Make Ann first.")

  toggle(tab, [1, 2])
  tab.reload()
  for (tube, field, text) in [
    ("Ann", "Concentration", "200 uM"), ("Dye", "Concentration", "2 mM"),
    ("Ann", "Make at least", "2 mL"),
  ] {
    set(tab, tube, field, text)
    expect_notice(tab, "Ann is already made.")
  }

  tab.click("Bench list")
  tab.click("Made tube 1")
  expect tab.is_checked("Made tube 1")
  expect_notice(tab, "Bo is already made.")
  tab.click("Plan")
  press(tab, "Ann", "Remove tube")
  expect_notice(tab, "Bo is already made.")
  tab.click(tube_row("Bo"))
  before = tab.value("Made from")
  tab.type("Made from", "Dye (1 mM)")
  expect_notice(tab, "Bo is already made.")
  expect tab.value("Made from") == before and outline_of(tab) == "Dye .Ann ..Bo"

  set(tab, "Ann", "Name", "Anna")
  expect column(tab, "name") == ["Dye", "Anna Made", "Bo Made"]
}

test "a change of concentration is refused, even if it's too small to change the volumes" {
  set_time_limit(120s)
  tab = open_ticked(twins(), [1, 2, 3])
  tab.click(tube_row("Cy"))
  enter(tab, "Concentration", "10.001 uM")
  expect tab.is_visible("Cy is already made.") and tab.value("Concentration") == "10 µM"
  expect ticked(tab) == all_three and tab.is_visible("3 of 3 made")
}

test "a change of parent is refused, even to one that's just as strong" {
  set_time_limit(120s)
  tab = open_ticked(twins(), [1, 2, 3])
  tab.drag(tube_row("Cy"), tube_row("Ann"))
  expect tab.is_visible("Cy is already made.")
  expect column(tab, "label") == ["Dye", "Ann", "Bo", "Cy"] and ticked(tab) == all_three
}

test "the stock's concentration can't be corrected until the ticks are cleared" {
  set_time_limit(120s)
  tab = open_ticked(twins(), [1, 2, 3])
  enter(tab, "Concentration", "2 mM")
  expect tab.is_visible("Ann is already made.") and ticked(tab) == all_three
  tab.click("Clear ticks")
  tab.click("Plan")
  enter(tab, "Concentration", "2 mM")
  expect column(tab, "strength")[0] == "2 mM"
}

// What a tick outlasts.

test "ticks outlast a reload, until they're cleared" {
  tab = open_sample()
  tab.click("Bench list")
  for target in ["Made tube 1", "Made tube 2", "Made tube 3", "Made tube 3"] { tab.click(target) }
  tab.reload()
  tab.click("Bench list")
  expect tab.is_visible("2 of 3 made") and not tab.is_checked("Made tube 3")
  tab.click("Clear ticks")
  expect not tab.is_checked("Made tube 1")
}

test "a made tube outlasts a change of equipment, but not a saved copy" {
  set_time_limit(120s)
  tab = open_ticked(ann_and_bo(), [1])
  tab.click("Equipment")
  tab.click("Remove P200")
  tab.click("Plan")
  expect column(tab, "name")[1] == "Ann Made"
  expect mix_of(tab, "Ann") == ["110 µL", "990 µL", "±1.5%"]

  tab.click("Save a copy")
  open_text(tab, tab.downloads()[0].text())
  expect column(tab, "name")[1] == "Ann Imprecise" and column(tab, "error")[1] == "±6.6%"
  expect tab.count(css(".badge.success")) == 0
}

test "a tick stays with its tube through a new name and a new place in the list" {
  set_time_limit(120s)
  tab = open_ticked(twins(), [1, 2, 3])
  tab.click(tube_row("Cy"))
  enter(tab, "Name", "Di")
  tab.click(tube_row("Ann"))
  tab.click("Remove tube")
  expect ticked(tab) == ["Bo, 100 µM", "Di, 10 µM"]
  tab.click("Undo")
  expect ticked(tab) == ["Ann, 100 µM", "Bo, 100 µM", "Di, 10 µM"]
}

test "the ticks stay through a new name for the stock or the diluent" {
  set_time_limit(120s)
  tab = open_ticked(twins(), [1, 2, 3])
  enter(tab, "Name", "Eosin")
  enter(tab, "Diluent", "Tris")
  expect ticked(tab) == ["Ann, 100 µM", "Bo, 100 µM", "Cy, 10 µM"]
  expect tab.is_visible("Eosin, 1 mM") and tab.is_visible("Tris")
}

test "two tabs tick off one list, and neither loses the other's ticks" {
  set_time_limit(120s)
  tab = open_ticked(twins(), [1, 2, 3])
  other = open_tab("/")
  for it in [tab, other] { it.click("Bench list") }
  tab.click("Made tube 1")
  other.click("Made tube 3")
  tab.click("Made tube 2")
  other.click("Made tube 1")
  expect ticked(tab) == ["Ann, 100 µM"] and ticked(other) == ["Ann, 100 µM"]
  expect tab.is_disabled("Undo")
}

// Undo and Redo.

test "undoing a new plan brings back the old one's ticks" {
  set_time_limit(120s)
  tab = open_ticked(twins(), [1, 2, 3])
  tab.click("New plan")
  tab.click("load the example")
  expect ticked(tab) == []
  tab.click("Undo")
  expect ticked(tab) == ["Ann, 100 µM", "Bo, 100 µM", "Cy, 10 µM"]
}

test "what's ticked for one dye isn't ticked for another that's diluted in the same way" {
  set_time_limit(120s)
  tab = open_lines(["Eosin, 1 mM", "  Ann, 100 uM, 180"])
  open_text(tab, json.encode(plan_from(["Fluorescein, 1 mM", "  Bo, 100 uM, 180"])))
  tab.click("Bench list")
  tab.click("Made tube 1")
  for _ in 0..2 { tab.click("Undo") }
  expect tab.is_visible("Eosin, 1 mM") and ticked(tab) == []
  for _ in 0..2 { tab.click("Redo") }
  expect ticked(tab) == ["Bo, 100 µM"]
}

test "Undo after Clear ticks brings them back, and leaves the plan alone" {
  set_time_limit(120s)
  tab = open_ticked(twins(), [1, 2, 3])
  tab.click(tube_row("Cy"))
  enter(tab, "Name", "Di")
  tab.click("Bench list")
  tab.click("Clear ticks")
  tab.click("Undo")
  expect ticked(tab) == ["Ann, 100 µM", "Bo, 100 µM", "Di, 10 µM"]
}

type Move = tick | add | remove | open | clear | undo | redo

const moves: List<Move> = [
  :tick, :tick, :tick, :add, :remove, :open, :clear, :undo, :undo, :undo, :redo,
]

data Glass { name: Text, is_made: Bool = false }

// The tubes that are listed, and how many that were made have been removed.
data Rack { listed: List<Glass>, removed: Int = 0 }

// Every tube is mixed alike, so only the page's own records can tell one from another.
test "a tube is ticked just if that very tube was, through any changes, Undo and Redo" {
  set_time_limit(180s)
  var rng = random.new(each(0..3))
  tab = open_lines(["Dye, 1 mM", "  Ann, 100 uM, 180"])
  var now = Rack { listed: [Glass { name: "Ann" }] }
  var past = List<Rack>(), future = List<Rack>()
  tab.click("Bench list")
  for turn in 1..=50 {
    move = moves[rng.below(moves.size)]
    at = rng.below(max(now.listed.size, 1))
    (before, new) = (copy now, Glass { name: "Tube {turn}" })
    match move {
      :tick => {
        if now.listed.is_empty() { continue }
        tab.click("Made tube {at + 1}")
        now.listed[at].is_made = not now.listed[at].is_made
      }
      :add => {
        tab.click("Plan")
        add(tab, new.name, "100 uM", "180")
        now.listed.push(new)
      }
      :remove => {
        if now.listed.is_empty() { continue }
        gone = now.listed.remove(at)
        if gone.is_made { now.removed += 1 }
        tab.click("Plan")
        tab.click(tube_row(gone.name))
        tab.click("Remove tube")
      }
      :open => {
        open_text(tab, json.encode(plan_from(["Dye, 1 mM", "  {new.name}, 100 uM, 180"])))
        now = Rack { listed: [new] }
      }
      :clear => {
        if not tab.is_visible("Clear ticks") { continue }
        tab.click("Clear ticks")
        now = Rack { listed: now.listed.map(it => Glass { name: it.name }) }
      }
      :undo => {
        now = past.pop() else continue
        future.push(copy before)
        tab.click("Undo")
      }
      :redo => {
        now = future.pop() else continue
        past.push(copy before)
        tab.click("Redo")
      }
    }

    if move is not :undo | :redo {
      past.push(before)
      future.clear()
    }

    made = now.listed.filter(it => it.is_made)
    expect ticked(tab) == made.map(it => "{it.name}, 100 µM")
    expect tab.is_visible("Clear ticks") == (made.size + now.removed > 0)

    // Each tube takes 20 µL of the stock, which keeps 20 more.
    expect tab.texts(css(".supplies dd"))[0] == "{20 * (now.listed.size + now.removed + 1)} µL"
  }
}

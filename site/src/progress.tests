import random
import test_tabs { BrowserTab, css, open_tab }
import ./helpers { plan_from }
import ./page_helpers { column, enter, open_lines, open_text, open_ticked, tube_row }
import ./plan { Plan }

with test_tabs

// Ann and Bo are alike, and have some to spare, so no volume depends on which Cy is made from.
fn twins() -> Plan {
  plan_from(["Dye, 1 mM", "  Ann, 100 uM, 1060", "  Bo, 100 uM, 1060", "    Cy, 10 uM, 160"])
}

// It opens the bench list to look.
fn ticked(tab: BrowserTab) -> List<Text> {
  tab.click("Bench list")
  tab.texts(css(".made strong"))
}

const all_three: List<Text> = ["Ann, 100 µM", "Bo, 100 µM", "Cy, 10 µM"]

test "a change of concentration is refused, even if it's too small to change the volumes" {
  set_time_limit(120s)
  tab = open_ticked(twins(), [1, 2, 3])
  tab.click(tube_row("Cy"))
  enter(tab, "Concentration", "10.001 uM")
  expect tab.is_visible("Cy is already made.") and tab.value("Concentration") == "10 µM"
  expect ticked(tab) == all_three and tab.is_visible("3 of 3 made")
}

test "a change of parent is refused, even to one that's just as strong" {
  set_time_limit(120s)
  tab = open_ticked(twins(), [1, 2, 3])
  tab.drag(tube_row("Cy"), tube_row("Ann"))
  expect tab.is_visible("Cy is already made.")
  expect column(tab, "label") == ["Dye", "Ann", "Bo", "Cy"] and ticked(tab) == all_three
}

test "the stock's concentration can't be corrected until the ticks are cleared" {
  set_time_limit(120s)
  tab = open_ticked(twins(), [1, 2, 3])
  enter(tab, "Concentration", "2 mM")
  expect tab.is_visible("Ann is already made.") and ticked(tab) == all_three
  tab.click("Clear ticks")
  tab.click("Plan")
  enter(tab, "Concentration", "2 mM")
  expect column(tab, "strength")[0] == "2 mM"
}

// Just what the earlier page saved for Ann and Bo, and their ticks.
const old_plan = `{"scale":"molar","family":[{"id":1,"name":"Dye","concentration":1000000000000,"own_use":0,"at_least":0,"depth":0},{"id":2,"name":"Ann","concentration":100000000000,"own_use":1000000000,"at_least":0,"depth":1},{"id":3,"name":"Bo","concentration":10000000000,"own_use":160000000,"at_least":0,"depth":2}],"kit":{"pipettes":[{"name":"P20","least":2000000,"most":20000000,"tolerance":1.00},{"name":"P200","least":20000000,"most":200000000,"tolerance":0.80},{"name":"P1000","least":100000000,"most":1000000000,"tolerance":0.80},{"name":"P5000","least":500000000,"most":5000000000,"tolerance":0.80},{"name":"25 mL pipette","least":5000000000,"most":25000000000,"tolerance":1.00}],"vessels":[{"name":"1.5 mL microtube","capacity":1500000000,"remainder":20000000},{"name":"5 mL tube","capacity":5000000000,"remainder":50000000},{"name":"15 mL conical","capacity":15000000000,"remainder":200000000},{"name":"50 mL conical","capacity":50000000000,"remainder":500000000},{"name":"250 mL bottle","capacity":250000000000,"remainder":5000000000}],"error_limit":5.00},"diluent":"PBS"}`

const old_ann = "2 100000000000 1 110000000 990000000 1000000000000"
const old_bo = "3 10000000000 2 18000000 162000000 1000000000000"

fn open_old(ticks: List<Text>) -> BrowserTab {
  tab = open_tab("/")
  tab.store(:local, "plan", old_plan)
  tab.store(:local, "made", json.encode(Ticks { made: ticks }))
  tab.reload()
  tab
}

test "ticks that the earlier page saved count as made, until they're cleared" {
  set_time_limit(120s)
  tab = open_old([old_bo, old_ann])
  tab.click(tube_row("Ann"))
  enter(tab, "Volume needed", "1280")
  expect tab.is_visible("Ann is 218 µL short.")
  tab.click("Undo")
  tab.reload()
  expect ticked(tab) == ["Ann, 100 µM", "Bo, 10 µM"]
  tab.click("Clear ticks")
  tab.reload()
  expect ticked(tab) == []
}

test "the earlier page's ticks can be cleared before anything else is done, and that undone" {
  set_time_limit(120s)
  tab = open_old([old_ann])
  expect ticked(tab) == ["Ann, 100 µM"]
  tab.click("Clear ticks")
  expect ticked(tab) == []
  tab.click("Undo")
  expect ticked(tab) == ["Ann, 100 µM"]
}

test "a tick that was saved without the stock's strength counts, though its parent has none" {
  set_time_limit(120s)
  tab = open_old(["3 10000000000 2 18000000 162000000"])
  enter(tab, "Concentration", "2 mM")
  expect tab.is_visible("Bo is already made.") and ticked(tab) == ["Bo, 10 µM"]
  tab.click("Made tube 1")
  tab.click("Plan")
  tab.click(tube_row("Ann"))
  expect tab.texts(css(".contents dl div"))[0] == "Spare 80 µL"
}

test "a tick that the earlier page had dropped doesn't come back" {
  set_time_limit(120s)
  tab = open_old(["2 100000000000 1 130000000 1170000000 1000000000000"])
  tab.click(tube_row("Ann"))
  enter(tab, "Volume needed", "1260")
  expect column(tab, "transfer")[1] == "130 µL" and ticked(tab) == []
}

test "the earlier page's ticks aren't lost if there's no room to save them in the plan" {
  set_time_limit(120s)
  tab = open_old([old_ann])
  tab.set_storage_full(true)
  enter(tab, "Name", "Eosin")
  tab.set_storage_full(false)
  tab.reload()
  expect ticked(tab) == ["Ann, 100 µM"]
}

test "a tube that's asked for more stays ticked, as does its child" {
  set_time_limit(120s)
  tab = open_ticked(twins(), [1, 2, 3])
  tab.click(tube_row("Bo"))
  enter(tab, "Volume needed", "4 mL")
  expect tab.texts(css(".problem")) == ["Bo is 2.938 mL short."] and ticked(tab) == all_three
}

test "a tick stays with its tube through a new name and a new place in the list" {
  set_time_limit(120s)
  tab = open_ticked(twins(), [1, 2, 3])
  tab.click(tube_row("Cy"))
  enter(tab, "Name", "Di")
  tab.click(tube_row("Ann"))
  tab.click("Remove tube")
  expect ticked(tab) == ["Bo, 100 µM", "Di, 10 µM"]
  tab.click("Undo")
  expect ticked(tab) == ["Ann, 100 µM", "Bo, 100 µM", "Di, 10 µM"]
}

test "the ticks stay through a new name for the stock or the diluent" {
  set_time_limit(120s)
  tab = open_ticked(twins(), [1, 2, 3])
  enter(tab, "Name", "Eosin")
  enter(tab, "Diluent", "Tris")
  expect ticked(tab) == ["Ann, 100 µM", "Bo, 100 µM", "Cy, 10 µM"]
  expect tab.is_visible("Eosin, 1 mM") and tab.is_visible("Tris")
}

test "a new tube doesn't get the tick of one just like it that was removed" {
  set_time_limit(120s)
  tab = open_ticked(twins(), [1, 2, 3])
  tab.click(tube_row("Ann"))
  tab.click("Remove tube")
  tab.type("New tube", "Di")
  tab.type("Need volume", "1060")
  enter(tab, "At concentration", "100 uM")
  expect column(tab, "label") == ["Dye", "Bo", "Cy", "Di"]
  expect ticked(tab) == ["Bo, 100 µM", "Cy, 10 µM"]
}

test "two tabs tick off one list, and neither loses the other's ticks" {
  set_time_limit(120s)
  tab = open_ticked(twins(), [1, 2, 3])
  other = open_tab("/")
  for it in [tab, other] { it.click("Bench list") }
  tab.click("Made tube 1")
  other.click("Made tube 3")
  tab.click("Made tube 2")
  other.click("Made tube 1")
  expect ticked(tab) == ["Ann, 100 µM"] and ticked(other) == ["Ann, 100 µM"]
  expect tab.is_disabled("Undo")
}

test "undoing a new plan brings back the old one's ticks" {
  set_time_limit(120s)
  tab = open_ticked(twins(), [1, 2, 3])
  tab.click("New plan")
  tab.click("load the example")
  expect ticked(tab) == []
  tab.click("Undo")
  expect ticked(tab) == ["Ann, 100 µM", "Bo, 100 µM", "Cy, 10 µM"]
}

test "what's ticked for one dye isn't ticked for another that's diluted in the same way" {
  set_time_limit(120s)
  tab = open_lines(["Eosin, 1 mM", "  Ann, 100 uM, 180"])
  open_text(tab, json.encode(plan_from(["Fluorescein, 1 mM", "  Bo, 100 uM, 180"])))
  tab.click("Bench list")
  tab.click("Made tube 1")
  for _ in 0..2 { tab.click("Undo") }
  expect tab.is_visible("Eosin, 1 mM") and ticked(tab) == []
  for _ in 0..2 { tab.click("Redo") }
  expect ticked(tab) == ["Bo, 100 µM"]
}

test "Undo after Clear ticks brings them back, and leaves the plan alone" {
  set_time_limit(120s)
  tab = open_ticked(twins(), [1, 2, 3])
  tab.click(tube_row("Cy"))
  enter(tab, "Name", "Di")
  tab.click("Bench list")
  tab.click("Clear ticks")
  tab.click("Undo")
  expect ticked(tab) == ["Ann, 100 µM", "Bo, 100 µM", "Di, 10 µM"]
}

type Move = tick | add | remove | open | clear | undo | redo

const moves: List<Move> = [
  :tick, :tick, :tick, :add, :remove, :open, :clear, :undo, :undo, :undo, :redo,
]

data Glass { name: Text, is_made: Bool = false }

// The tubes that are listed, and how many that were made have been removed.
data Rack { listed: List<Glass>, removed: Int = 0 }

// Every tube is mixed alike, so only the page's own records can tell one from another.
test "a tube is ticked just if that very tube was, through any changes, Undo and Redo" {
  set_time_limit(180s)
  var rng = random.new(each(0..3))
  tab = open_lines(["Dye, 1 mM", "  Ann, 100 uM, 180"])
  var now = Rack { listed: [Glass { name: "Ann" }] }
  var past = List<Rack>(), future = List<Rack>()
  tab.click("Bench list")
  for turn in 1..=50 {
    move = moves[rng.below(moves.size)]
    at = rng.below(max(now.listed.size, 1))
    (before, new) = (copy now, Glass { name: "Tube {turn}" })
    match move {
      :tick => {
        if now.listed.is_empty() { continue }
        tab.click("Made tube {at + 1}")
        now.listed[at].is_made = not now.listed[at].is_made
      }
      :add => {
        tab.click("Plan")
        tab.type("New tube", new.name)
        tab.type("Need volume", "180")
        enter(tab, "At concentration", "100 uM")
        now.listed.push(new)
      }
      :remove => {
        if now.listed.is_empty() { continue }
        gone = now.listed.remove(at)
        if gone.is_made { now.removed += 1 }
        tab.click("Plan")
        tab.click(tube_row(gone.name))
        tab.click("Remove tube")
      }
      :open => {
        open_text(tab, json.encode(plan_from(["Dye, 1 mM", "  {new.name}, 100 uM, 180"])))
        now = Rack { listed: [new] }
      }
      :clear => {
        if not tab.is_visible("Clear ticks") { continue }
        tab.click("Clear ticks")
        now = Rack { listed: now.listed.map(it => Glass { name: it.name }) }
      }
      :undo => {
        now = past.pop() else continue
        future.push(copy before)
        tab.click("Undo")
      }
      :redo => {
        now = future.pop() else continue
        past.push(copy before)
        tab.click("Redo")
      }
    }

    if move is not :undo | :redo {
      past.push(before)
      future.clear()
    }

    made = now.listed.filter(it => it.is_made)
    expect ticked(tab) == made.map(it => "{it.name}, 100 µM")
    expect tab.is_visible("Clear ticks") == (made.size + now.removed > 0)

    // Each tube takes 20 µL of the stock, which keeps 20 more.
    expect tab.texts(css(".supplies dd"))[0] == "{20 * (now.listed.size + now.removed + 1)} µL"
  }
}

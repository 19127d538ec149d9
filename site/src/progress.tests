import random
import test_tabs { BrowserTab, css, open_tab }
import ./helpers { plan_from }
import ./page_helpers { column, enter, open_lines, open_text, tube_row }

with test_tabs

// Ann and Bo are alike, and have some to spare, so no volume depends on which Cy is made from.
fn open_ticked() -> BrowserTab {
  tab = open_lines(["Dye, 1 mM", "  Ann, 100 uM, 1060", "  Bo, 100 uM, 1060", "    Cy, 10 uM, 160"])
  tab.click("Bench list")
  for number in 1..=3 { tab.click("Made tube {number}") }
  tab.click("Plan")
  tab
}

// It opens the bench list to look.
fn ticked(tab: BrowserTab) -> List<Text> {
  tab.click("Bench list")
  tab.texts(css(".made strong"))
}

test "a tick goes with a change of concentration that's too small to change the volumes" {
  set_time_limit(120s)
  tab = open_ticked()
  transfers = column(tab, "transfer")
  tab.click(tube_row("Cy"))
  enter(tab, "Concentration", "10.001 uM")
  expect column(tab, "transfer") == transfers
  expect ticked(tab) == ["Ann, 100 µM", "Bo, 100 µM"] and tab.is_visible("2 of 3 made")
}

test "a tick goes with a change to a parent that's just as strong" {
  set_time_limit(120s)
  tab = open_ticked()
  tab.drag(tube_row("Cy"), tube_row("Ann"))
  expect column(tab, "label") == ["Dye", "Ann", "Cy", "Bo"]
    and column(tab, "transfer")[2] == "18 µL"
  expect ticked(tab) == ["Ann, 100 µM", "Bo, 100 µM"]
}

test "correcting the stock's concentration unticks every tube, until it's changed back" {
  set_time_limit(120s)
  tab = open_ticked()
  enter(tab, "Concentration", "2 mM")
  expect ticked(tab) == []
  tab.click("Plan")
  enter(tab, "Concentration", "1 mM")
  expect ticked(tab) == ["Ann, 100 µM", "Bo, 100 µM", "Cy, 10 µM"]
}

test "a tick that was saved without the stock's strength counts, until that's corrected" {
  set_time_limit(120s)
  tab = open_ticked()
  tab.store(:local, "made", `{"made":["4 10000000000 3 18000000 162000000"]}`)
  tab.reload()
  expect ticked(tab) == ["Cy, 10 µM"]
  tab.click("Plan")
  enter(tab, "Concentration", "2 mM")
  expect ticked(tab) == []
}

test "a tick stays when its parent only needs topping up" {
  set_time_limit(120s)
  tab = open_ticked()
  tab.click(tube_row("Bo"))
  enter(tab, "Volume needed", "4 mL")
  expect ticked(tab) == ["Ann, 100 µM", "Cy, 10 µM"]
}

test "a tick stays with its tube through a new name and a new place in the list" {
  set_time_limit(120s)
  tab = open_ticked()
  tab.click(tube_row("Cy"))
  enter(tab, "Name", "Di")
  tab.click(tube_row("Ann"))
  tab.click("Remove tube")
  expect ticked(tab) == ["Bo, 100 µM", "Di, 10 µM"]
  tab.click("Undo")
  expect ticked(tab) == ["Ann, 100 µM", "Bo, 100 µM", "Di, 10 µM"]
}

test "the ticks stay through a new name for the stock or the diluent" {
  set_time_limit(120s)
  tab = open_ticked()
  enter(tab, "Name", "Eosin")
  enter(tab, "Diluent", "Tris")
  expect ticked(tab) == ["Ann, 100 µM", "Bo, 100 µM", "Cy, 10 µM"]
  expect tab.is_visible("Eosin, 1 mM") and tab.is_visible("Tris")
}

test "a new tube doesn't get the tick of one just like it that was removed" {
  set_time_limit(120s)
  tab = open_ticked()
  tab.click(tube_row("Ann"))
  tab.click("Remove tube")
  tab.type("New tube", "Di")
  tab.type("Need volume", "1060")
  enter(tab, "At concentration", "100 uM")
  expect column(tab, "label") == ["Dye", "Bo", "Cy", "Di"]
  expect ticked(tab) == ["Bo, 100 µM", "Cy, 10 µM"]
}

test "two tabs tick off one list, and neither loses the other's ticks" {
  set_time_limit(120s)
  tab = open_ticked()
  other = open_tab("/")
  for it in [tab, other] { it.click("Bench list") }
  tab.click("Made tube 1")
  other.click("Made tube 2")
  tab.click("Made tube 3")
  other.click("Made tube 1")
  expect ticked(tab) == ["Ann, 100 µM"] and ticked(other) == ["Ann, 100 µM"]
}

test "undoing a new plan brings back the old one's ticks" {
  set_time_limit(120s)
  tab = open_ticked()
  tab.click("New plan")
  tab.click("load the example")
  expect ticked(tab) == []
  tab.click("Undo")
  expect ticked(tab) == ["Ann, 100 µM", "Bo, 100 µM", "Cy, 10 µM"]
}

test "what's ticked for one dye isn't ticked for another that's diluted in the same way" {
  set_time_limit(120s)
  tab = open_lines(["Eosin, 1 mM", "  Ann, 100 uM, 180"])
  open_text(tab, json.encode(plan_from(["Fluorescein, 1 mM", "  Bo, 100 uM, 180"])))
  tab.click("Bench list")
  tab.click("Made tube 1")
  tab.click("Undo")
  expect tab.is_visible("Eosin, 1 mM") and ticked(tab) == []
  tab.click("Redo")
  expect ticked(tab) == ["Bo, 100 µM"]
}

test "Undo after Clear ticks brings them back, and leaves the plan alone" {
  set_time_limit(120s)
  tab = open_ticked()
  tab.click(tube_row("Cy"))
  enter(tab, "Name", "Di")
  tab.click("Bench list")
  tab.click("Clear ticks")
  tab.click("Undo")
  expect ticked(tab) == ["Ann, 100 µM", "Bo, 100 µM", "Di, 10 µM"]
}

type Move = tick | add | remove | open | clear | undo | redo

const moves: List<Move> = [
  :tick, :tick, :tick, :add, :remove, :open, :clear, :undo, :undo, :undo, :redo,
]

// A real tube on the bench. Each has a number of its own, which is never used again.
data Glass { number: Int, name: Text }

// Every tube is mixed alike, so only the page's own records can tell one from another.
test "a tube is ticked just if that very tube was, through any changes, Undo and Redo" {
  set_time_limit(180s)
  var rng = random.new(each(0..3))
  tab = open_lines(["Dye, 1 mM", "  Ann, 100 uM, 180"])
  var listed: List<Glass> = [Glass { number: 0, name: "Ann" }]
  var past = List<List<Glass>>(), future = List<List<Glass>>(), made = Set<Int>()
  tab.click("Bench list")
  for turn in 1..=50 {
    move = moves[rng.below(moves.size)]
    at = rng.below(max(listed.size, 1))
    (before, new) = (copy listed, Glass { number: 100 * turn, name: "Tube {turn}" })
    match move {
      :tick => {
        glass = listed.get(at) else continue
        tab.click("Made tube {at + 1}")
        if made.has(glass.number) { made.swap_remove(glass.number) } else { made.add(glass.number) }
      }
      :add => {
        tab.click("Plan")
        tab.type("New tube", new.name)
        tab.type("Need volume", "180")
        enter(tab, "At concentration", "100 uM")
        listed.push(new)
      }
      :remove => {
        if listed.is_empty() { continue }
        tab.click("Plan")
        tab.click(tube_row(listed.remove(at).name))
        tab.click("Remove tube")
      }
      :open => {
        open_text(tab, json.encode(plan_from(["Dye, 1 mM", "  {new.name}, 100 uM, 180"])))
        listed = [new]
      }
      :clear => {
        if not listed.any(it => made.has(it.number)) { continue }
        tab.click("Clear ticks")
        for i, edit glass in listed { glass.number = new.number + i }
      }
      :undo => {
        listed = past.pop() else continue
        future.push(copy before)
        tab.click("Undo")
      }
      :redo => {
        listed = future.pop() else continue
        past.push(copy before)
        tab.click("Redo")
      }
    }

    if move is :add | :remove | :open | :clear {
      past.push(before)
      future.clear()
    }

    expect ticked(tab) == listed.filter(it => made.has(it.number)).map(it => "{it.name}, 100 µM")
  }
}

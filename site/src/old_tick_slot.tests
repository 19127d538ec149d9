// Opens the page with the storage that the earlier page left.
import json
import test_tabs { BrowserTab, css, open_tab }
import ./page_helpers { column, enter, ticked, tube_row }

with test_tabs

// Just what the earlier page saved for Ann and Bo, and their ticks.
const old_plan = `{"scale":"molar","family":[{"id":1,"name":"Dye","concentration":1000000000000,"own_use":0,"at_least":0,"depth":0},{"id":2,"name":"Ann","concentration":100000000000,"own_use":1000000000,"at_least":0,"depth":1},{"id":3,"name":"Bo","concentration":10000000000,"own_use":160000000,"at_least":0,"depth":2}],"kit":{"pipettes":[{"name":"P20","least":2000000,"most":20000000,"tolerance":1.00},{"name":"P200","least":20000000,"most":200000000,"tolerance":0.80},{"name":"P1000","least":100000000,"most":1000000000,"tolerance":0.80},{"name":"P5000","least":500000000,"most":5000000000,"tolerance":0.80},{"name":"25 mL pipette","least":5000000000,"most":25000000000,"tolerance":1.00}],"vessels":[{"name":"1.5 mL microtube","capacity":1500000000,"remainder":20000000},{"name":"5 mL tube","capacity":5000000000,"remainder":50000000},{"name":"15 mL conical","capacity":15000000000,"remainder":200000000},{"name":"50 mL conical","capacity":50000000000,"remainder":500000000},{"name":"250 mL bottle","capacity":250000000000,"remainder":5000000000}],"error_limit":5.00},"diluent":"PBS"}`

const old_ann = "2 100000000000 1 110000000 990000000 1000000000000"
const old_bo = "3 10000000000 2 18000000 162000000 1000000000000"

fn open_old(ticks: List<Text>) -> BrowserTab {
  tab = open_tab("/")
  tab.store(:local, "plan", old_plan)
  tab.store(:local, "made", json.fill(`{"made": ?}`, ticks))
  tab.reload()
  tab
}

test "ticks that the earlier page saved count as made, until they're cleared" {
  set_time_limit(120s)
  tab = open_old([old_bo, old_ann])
  tab.click(tube_row("Ann"))
  enter(tab, "Volume needed", "1280")
  expect tab.is_visible("Ann is 218 µL short.")
  tab.click("Undo")
  tab.reload()
  expect ticked(tab) == ["Ann, 100 µM", "Bo, 10 µM"]
  tab.click("Clear ticks")
  tab.reload()
  expect ticked(tab) == []
}

test "the earlier page's ticks can be cleared before anything else is done, and that undone" {
  set_time_limit(120s)
  tab = open_old([old_ann])
  expect ticked(tab) == ["Ann, 100 µM"]
  tab.click("Clear ticks")
  expect ticked(tab) == []
  tab.click("Undo")
  expect ticked(tab) == ["Ann, 100 µM"]
}

test "a tick that was saved without the stock's strength counts, though its parent has none" {
  set_time_limit(120s)
  tab = open_old(["3 10000000000 2 18000000 162000000"])
  enter(tab, "Concentration", "2 mM")
  expect tab.is_visible("Bo is already made.") and ticked(tab) == ["Bo, 10 µM"]
  tab.click("Made tube 1")
  tab.click("Plan")
  tab.click(tube_row("Ann"))
  expect tab.texts(css(".contents dl div"))[0] == "Spare 80 µL"
}

test "a tick that the earlier page had dropped doesn't come back" {
  set_time_limit(120s)
  tab = open_old(["2 100000000000 1 130000000 1170000000 1000000000000"])
  tab.click(tube_row("Ann"))
  enter(tab, "Volume needed", "1260")
  expect column(tab, "transfer")[1] == "130 µL" and ticked(tab) == []
}

test "the earlier page's ticks aren't lost if there's no room to save them in the plan" {
  set_time_limit(120s)
  tab = open_old([old_ann])
  tab.set_storage_full(true)
  enter(tab, "Name", "Eosin")
  tab.set_storage_full(false)
  tab.reload()
  expect ticked(tab) == ["Ann, 100 µM"]
}

test "the earlier page's ticks can be cleared even while nothing can be saved" {
  set_time_limit(120s)
  tab = open_old([old_ann])
  tab.set_storage_full(true)
  enter(tab, "Name", "Eosin")
  expect ticked(tab) == ["Ann, 100 µM"]
  tab.click("Clear ticks")
  expect ticked(tab) == []
}

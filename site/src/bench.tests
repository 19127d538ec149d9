import csv
import json
import test_tabs { css, open_blank_tab }
import ./helpers { plan_from, volume }
import ./page_helpers {
  anns_warnings, downloaded, open_lines, open_plan, open_sample, troubled_plan,
}
import ./plan { Plan }

with test_tabs

test "the bench list makes parents first, and carries their error on" {
  tab = open_sample()
  tab.click("Bench list")
  expect tab.texts(css("tbody tr")) == [
    "1 Ann, 100 µM 1.5 mL microtube 900 µL P1000 100 µL P200 S Dye 1 mL ±1.6% at worst ±2.3%",
    "2 Bo, 10 µM 1.5 mL microtube 162 µL P200 18 µL P20 1 Ann 180 µL ±2.1% at worst ±4.2%",
    "3 Cy, 1 µM 1.5 mL microtube The transfer of 0.2 µL is too small for any of your pipettes. 199.8 µL P200 0.2 µL no pipette S Dye 200 µL unknown",
  ]
}

test "the supplies cover the whole list" {
  tab = open_lines(["Dye, 1 mM", "  Ann, 100 uM, 980", "  Bo, 500 uM, 1950", "  Cy, 100 uM, 180"])
  tab.click("Bench list")

  // The stock gives 100 + 1000 + 20 and keeps 20. The diluent is 900 + 1000 + 180, rounded up.
  expect tab.texts(css(".supplies dd"))
    == ["1.14 mL", "2.1 mL", "±1.6%", "2 × 1.5 mL microtube, 1 × 5 mL tube"]
}

test "the supplies call the diluent just what it was named" {
  tab = open_plan(Plan { ..plan_from(["Dye, 1 mM", "  Ann, 100 uM, 180"]), diluent: "mQ water" })
  tab.click("Bench list")
  tab.set_printing(true)
  expect tab.texts(css(".supplies dt"))[1] == "mQ water"
}

test "a shortage of stock is on the list too, and an empty list says why it is" {
  tab = open_plan(Plan { ..plan_from(["Dye, 1 mM, 80"]), stock_on_hand: volume("50") })
  tab.click("Bench list")
  expect tab.is_visible("There isn't enough stock. You need 100 µL, and have 50 µL.")
  expect tab.is_visible("Add some tubes to the plan, and their steps will be here.")
}

const stock_warning = "There isn't enough stock. You need 122.3 µL, and have 50 µL."

const imprecision = "The likely error is ±9.93%, and your limit is ±5%."

test "every warning is on the screen and on paper, even once its tube is ticked" {
  set_time_limit(120s)
  tab = open_plan(troubled_plan())
  tab.click("Bench list")
  tab.click("Made tube 1")
  tab.resize(700, 900)
  for is_printing in [false, true] {
    tab.set_printing(is_printing)
    expect tab.is_visible(stock_warning)
    expect tab.texts(css(".warnings")) == [anns_warnings.join(" "), imprecision, imprecision]
    for row in 1..=3 {
      warning = css("tbody tr:nth-child({row}) .warnings")
      box = tab.bounding_box(warning)
      expect tab.is_visible(warning) and box.height >= 10.0
      expect box.x >= 0.0 and box.width >= 50.0 and box.x + box.width <= 700.0
    }
  }
}

test "a printout has all that the screen says of each step" {
  tab = open_plan(troubled_plan())
  tab.click("Bench list")
  (rows, supplies) = (tab.texts(css("tbody tr")), tab.texts(css(".supplies dd")))
  expect rows.size == 5 and supplies.size == 4
  tab.set_printing(true)
  expect tab.texts(css("tbody tr")) == rows and tab.texts(css(".supplies dd")) == supplies
}

test "the download has the same steps, and no name can run as a formula" {
  tab = open_plan(Plan { ..plan_from(["Dye, 1 mM", "  =Ann, 100 uM, 980"]), diluent: "=PBS" })
  tab.click("Bench list")
  tab.click("Download CSV")
  expect csv.rows(tab.downloads()[0].text(), ',')[1..].map(row => row.join(",")) == [
    "1,'=Ann,100 µM,1.5 mL microtube,'=PBS,900 µL,P1000,100 µL,P200,0,Dye,1 mM,1 mL,±1.6%,±2.3%,,",
  ]
}

test "the download has every warning, and each step's parent" {
  rows = downloaded(open_plan(troubled_plan()))
  expect rows.map(row => row.under("From step")) == ["", "0", "0", "2", "0", "4"]
  expect rows.map(row => row.under("Warnings"))
    == [stock_warning, anns_warnings.join(" "), imprecision, imprecision, "", ""]
}

test "a printout has every step of the largest plan, and no buttons" {
  set_time_limit(120s)
  tab = open_lines(["Dye, 1 mM"] + List.filled(199, "  Ann, 100 uM, 180"))
  tab.click("Bench list")
  expect tab.is_visible("Print")
  tab.set_printing(true)
  expect tab.count(css("tbody tr")) == 199 and not tab.is_visible("Print")
}

test "the last column fits on a sheet of paper, however long a name is" {
  tab = open_lines(["{"Dye".repeat(20)}, 1 mM", "  {"Ann".repeat(20)}, 100 uM, 980"])
  tab.click("Bench list")
  tab.resize(700, 900)
  tab.set_printing(true)
  cell = tab.bounding_box(css("tbody td:last-child"))
  expect tab.has_text(css("tbody td:last-child"), "±1.6%") and cell.x + cell.width <= 700.0
}

test "on a touch screen, each box is a target of 44 pixels each way" {
  set_time_limit(120s)
  tab = open_blank_tab()
  tab.add_touch_screen()
  tab.visit("/")
  tab.store(:local, "plan", json.encode(troubled_plan()))
  tab.reload()
  tab.resize(each(360, 1024), 900)
  tab.tap("Bench list")
  boxes = tab.bounding_boxes(css("[type=checkbox]"))
  expect boxes.size == 5 and boxes.all(it => it.width >= 44.0 and it.height >= 44.0)
  expect not tab.overflows_horizontally(css("html"))
  tab.finger_down("Made tube 1", 2.0, 42.0)
  tab.finger_up()
  expect tab.is_checked("Made tube 1")
}

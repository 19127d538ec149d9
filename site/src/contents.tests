import test_tabs { css }
import ./page_helpers { open_lines, tube_row }

with test_tabs

test "the selected tube's volume is accounted for, in words and in the drawing" {
  tab = open_lines(["Dye, 1 mM", "  Ann, 100 uM, 1400", "    Bo, 50 uM, 980"])
  tab.click(tube_row("Ann"))

  // It needs 1400 + 500 + 50, which is rounded up to 2000.
  expect tab.texts(css(".contents h3")) == ["Make 2 mL · 5 mL tube"]
  expect tab.texts(css(".contents dl div"))
    == ["Spare 50 µL", "For the experiment 1.4 mL", "For other tubes 500 µL", "Unusable 50 µL"]
  expect tab.texts(css(".mixing div"))
    == ["Dye P200 200 µL", "diluent P5000 1.8 mL", "Likely error at worst ±2.8% ±2.1%"]
  for (band, top, height) in [("own_use", "24.5", "70"), ("children", "94.5", "25")] {
    expect tab.attribute(css("rect.{band}"), "y") == top
    expect tab.attribute(css("rect.{band}"), "height") == height
  }
}

test "the stock says how much to have ready" {
  tab = open_lines(["Dye, 1 mM", "  Ann, 100 uM, 980"])
  expect tab.texts(css(".contents h3")) == ["Have 120 µL ready"]
  expect tab.texts(css(".contents dl div")) == ["For other tubes 100 µL", "Unusable 20 µL"]
}

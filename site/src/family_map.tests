import test_tabs { css }
import ./helpers { Sprout, grow }
import ./page_helpers { open_sample }

fn node(mark: Str) -> Text { css(".node", showing: mark) }

test "the map puts each tube at its strength, on a line from its parent" with test_tabs {
  tab = open_sample()

  // The three powers of ten take up 710 units, starting from 30.
  expect tab.texts(css(".tick")) == ["1 mM", "100 µM", "10 µM", "1 µM"]
  expect ["S", "2", "3"].map(mark => tab.attribute(node(mark), "transform") else "")
    == ["translate(30 42)", "translate(503 42)", "translate(740 74)"]
  expect tab.texts(css(".edge text")) == ["1 in 10", "1 in 10", "1 in 1,000"]
  expect tab.attribute(css(".edge.flagged path"), "d") == "M30 42 V62 q0 12 12 12 H740"
}

test "a click on the map selects a tube, and lights the way back to the stock" with test_tabs {
  tab = open_sample()
  tab.click(css(".mark", text: "2"))
  expect tab.value("Name") == "Bo"
  expect tab.texts(css(".edge.lit text")) == ["1 in 10", "1 in 10"]
}

test "no two tubes overlap, and none is off the map" (sprouts: List<Sprout>) {
  placed = map_layout.spots(grow(sprouts).family)
  for i, spot in placed {
    expect 11.0 <= spot.x <= width - 11.0
    expect placed[..i].all(it => (it.x - spot.x).abs() > 22.0 or (it.y - spot.y).abs() > 25.0)
  }
}

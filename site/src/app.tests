import test_tabs { open_tab }
import ./page_helpers { column }

with test_tabs

test "a first visit shows the example, with two tubes to fix" {
  tab = open_tab("/")
  expect column(tab, "label").size == 9
  expect column(tab, "flag") == ["Transfer too small", "Transfer too small"]
}

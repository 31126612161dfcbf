import test_tabs { css, open_tab }

test "the park has six leashes, with a bridge at each crossing" with test_tabs {
  tab = open_tab("/")
  expect tab.count(css(".park .leash")) == 6
  expect tab.count(css(".park .bridge")) == 11
}

import test_tabs { css, open_tab, wait }

test "the address chooses the tent" with test_tabs {
  tab = open_tab("/?tent=17")
  wait(1s)
  expect tab.count(css(".head")) == 4 and tab.count(css(".flashlight")) == 2
}

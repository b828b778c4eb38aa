import test_tabs { css, open_tab, wait }

test "the puppets are drawn whole, and move" with test_tabs {
  tab = open_tab("/")
  expect tab.count(css("svg:first-child [data-place]")) == 12
  neck = css("svg:first-child [data-place=neck] > g")
  before = tab.attribute(neck, "transform")
  wait(300ms)
  expect tab.attribute(neck, "transform") != before
}

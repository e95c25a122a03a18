import test_tabs { css, open_tab, wait }

test "the cow walks on four hooves" with test_tabs {
  tab = open_tab("/")
  hoof = css(".near .front .hoof")
  before = tab.attribute(hoof, "transform")
  wait(200ms)
  expect tab.count(css(".hoof")) == 4 and tab.attribute(hoof, "transform") != before
}

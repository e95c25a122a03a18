import test_tabs { BrowserTab, css, open_blank_tab, open_tab, wait }

with test_tabs

fn open_study() -> BrowserTab { open_tab("/") }

fn pose(tab: BrowserTab) -> Text? { tab.attribute(css(".near .front .hoof"), "transform") }

fn is_walking(tab: BrowserTab) -> Bool {
  before = pose(tab)
  wait(200ms)
  pose(tab) != before
}

test "she walks until she's paused" {
  tab = open_study()
  expect is_walking(tab)
  tab.click("Pause")
  expect not is_walking(tab)
  tab.click("Play")
  expect is_walking(tab)
}

test "she waits to be played for someone who prefers less motion" {
  tab = open_blank_tab()
  tab.set_reduced_motion(true)
  tab.visit("/")
  expect not is_walking(tab)
}

test "turning her round shows her other side" {
  tab = open_study()
  expect tab.is_visible("Her right side is toward you.")
  expect tab.attribute(css(".cow"), "transform") == "scale(1 1) translate(-28 0)"
  tab.click("Turn her round")
  expect tab.is_visible("Her left side is toward you.")
  expect tab.attribute(css(".cow"), "transform") == "scale(-1 1) translate(-28 0)"
}

import test_tabs { BrowserTab, css, open_blank_tab, open_tab, role, wait }

with test_tabs

fn open_study() -> BrowserTab { open_tab("/") }

fn pose(tab: BrowserTab) -> Text? { tab.attribute(css(".near .front .hoof"), "transform") }

fn is_walking(tab: BrowserTab) -> Bool {
  before = pose(tab)
  wait(200ms)
  pose(tab) != before
}

test "she walks until she's paused" {
  tab = open_study()
  expect is_walking(tab)
  tab.click("Pause")
  expect not is_walking(tab)
  tab.click("Play")
  expect is_walking(tab)
}

test "she waits to be played for someone who prefers less motion" {
  tab = open_blank_tab()
  tab.set_reduced_motion(true)
  tab.visit("/")
  expect not is_walking(tab)
}

test "turning her round shows her other side" {
  tab = open_study()
  expect tab.is_visible("Her right side is toward you.")
  expect tab.attribute(css(".cow"), "transform") == "scale(1 1) translate(-28 0)"
  tab.click("Turn her round")
  expect tab.is_visible("Her left side is toward you.")
  expect tab.attribute(css(".cow"), "transform") == "scale(-1 1) translate(-28 0)"
}

test "the sore leg that's marked is her own, whichever way she walks" {
  tab = open_study()
  tab.click("Left front")
  expect tab.count(css(".leg.marked")) == 1 and tab.count(css(".far .front.leg.marked")) == 1
  tab.click("Turn her round")
  expect tab.count(css(".leg.marked")) == 1 and tab.count(css(".near .front.leg.marked")) == 1
}

test "the last sign that locates her sore leg can't be taken away" {
  tab = open_study()
  tab.type("Short step", "0")
  tab.type("Head nod", "0")
  expect tab.count(role(:alert)) == 0
  for _ in 0..2 {
    tab.type("Brief stance", "0")
    expect tab.texts(css("output")) == ["absent", "faint", "absent", "clear"]
    expect tab.value("Brief stance") == "1" and tab.count(role(:alert)) == 1
  }

  tab.type("Head nod", "2")
  tab.type("Brief stance", "0")
  expect tab.texts(css("output")) == ["absent", "absent", "slight", "clear"]
  expect tab.count(role(:alert)) == 0
}

test "a sound cow has no signs, and gets them back with a sore leg" {
  tab = open_study()
  tab.type("Arched back", "5")
  tab.click("Sound")
  expect tab.texts(css("output")) == ["absent", "absent", "absent", "absent"]
  expect tab.is_disabled("Arched back") and tab.count(css(".marked")) == 0
  tab.click("Left hind")
  expect tab.texts(css("output")) == ["clear", "clear", "clear", "obvious"]
}

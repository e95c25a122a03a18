import test_tabs { BrowserTab, css, wait }
import ./helpers/browser { open_page }

with test_tabs

test "on a small phone, the cow and every answer are in view together, and nothing is too wide" {
  tab = open_page(window: (360, 660))
  tab.click("Send in the first cow")
  wait(2s)
  (lane, pad) = (tab.bounding_box(css(".lane")), tab.bounding_box(css(".pad")))
  expect lane.y >= 0.0 and pad.y + pad.height <= 660.0 and not lane.overlaps(pad)
  tab.click("Sound")
  for place in ["Drill", "Herd check", "Study pen", "Your record"] {
    tab.click(place)
    expect not tab.overflows_horizontally(css("html"))
  }

  last_column = tab.bounding_box(css(".calls th:last-child"))
  expect last_column.x + last_column.width <= 360.0
}

test "a window that was scrolled down to the chart goes back up for the next cow" {
  tab = open_page(window: (660, 360))
  tab.click("Send in the first cow")
  wait(2s)
  tab.click("Sound")
  tab.hover("Moment in her walk")
  expect tab.bounding_box(css(".lane")).y < 0.0
  tab.press("n")
  expect tab.is_visible("Pass 1") and 0.0 <= tab.bounding_box(css(".lane")).y < 20.0
}

test "a double click on an answer makes one call, and leaves it on the screen" {
  tab = open_page()
  tab.double_click("Send in the first cow")
  wait(2s)
  tab.double_click("Sound")
  tab.click("Next cow")
  expect tab.count(css(".recent li")) == 1
}

test "nothing that someone clicks or types at random breaks the page" {
  set_time_limit(3m)
  tab = open_page(frame_rate: 4)
  tab.run_random_steps(80)
}

test "on a phone that's held sideways, the verdict is in view after a call" {
  tab = open_page(window: (740, 360))
  tab.click("Send in the first cow")
  wait(2s)
  tab.click("Sound")
  expect tab.bounding_box(css("#verdict")).y >= 0.0
}

// Counts what has a tooltip that the Tab key doesn't stop at.
fn tips_out_of_reach(tab: BrowserTab) -> Int {
  tab.count(
    css(":is([data-tip], [title]):not(button:enabled, input:enabled, a[href], [tabindex='0'])")
  )
}

test "no screen has a tooltip that only a mouse can see" {
  tab = open_page()
  for _ in 0..3 {
    expect tips_out_of_reach(tab) == 0
    tab.press("n")
    wait(2s)
    expect tips_out_of_reach(tab) == 0
    tab.press("x")
  }

  for place in ["Herd check", "Study pen", "Your record"] {
    tab.click(place)
    expect tips_out_of_reach(tab) == 0
  }

  expect tab.count(css("[data-tip]")) > 0
}

test "on a phone that's held sideways, the cow and every answer are in view together" {
  tab = open_page(window: (844, 390))
  tab.click("Send in the first cow")
  wait(2s)
  (lane, pad) = (tab.bounding_box(css(".lane")), tab.bounding_box(css(".pad")))
  expect lane.y >= 0.0 and pad.y + pad.height <= 390.0 and not lane.overlaps(pad)
}

test "with the browser's own dice, each check has a herd of its own" {
  tab = open_page(at: "Herd check")
  var first_cows = Set<Text>()
  for _ in 0..3 {
    for key in ["n", "n"] { tab.press(key) }
    first_cows.add(tab.name_of(css(".lane")))
    for button in ["Give up", "Give it up"] { tab.click(button) }
  }

  expect first_cows.size == 3
}

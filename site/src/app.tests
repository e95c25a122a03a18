import test_tabs { BrowserTab, css, wait }
import ./helpers/browser { open_page }

with test_tabs

test "nothing that someone clicks or types at random breaks the page" {
  set_time_limit(3m)
  tab = open_page(frame_rate: 4)
  tab.run_random_steps(80)
}

// Counts what has a tooltip that the Tab key doesn't stop at.
fn tips_out_of_reach(tab: BrowserTab) -> Int {
  tab.count(
    css(":is([data-tip], [title]):not(button:enabled, input:enabled, a[href], [tabindex='0'])")
  )
}

test "no screen has a tooltip that only a mouse can see" {
  tab = open_page()
  for _ in 0..3 {
    expect tips_out_of_reach(tab) == 0
    tab.press("n")
    wait(2s)
    expect tips_out_of_reach(tab) == 0
    tab.press("x")
  }

  for place in ["Herd check", "Study pen", "Your record"] {
    tab.click(place)
    expect tips_out_of_reach(tab) == 0
  }

  expect tab.count(css("[data-tip]")) > 0
}

test "with the browser's own dice, each check has a herd of its own" {
  tab = open_page(at: "Herd check")
  var first_cows = Set<Text>()
  for _ in 0..3 {
    for key in ["n", "n"] { tab.press(key) }
    first_cows.add(tab.name_of(css(".lane")))
    for button in ["Give up", "Give it up"] { tab.click(button) }
  }

  expect first_cows.size == 3
}

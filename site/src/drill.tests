import test_tabs { BrowserTab, css, open_tab, wait }
import ./onlooker { diagnose, open_drill, position }

with test_tabs

fn verdict(tab: BrowserTab) -> Text { tab.texts(css("#verdict h2")).join("") }

test "an onlooker who sees only the drawing gets every cow right" {
  set_time_limit(5m)
  tab = open_drill()
  var kinds = Set<(Text, Bool)>()

  // It goes on until it has seen all five answers, on cows going each way.
  while kinds.size < 10 {
    answer = diagnose(tab)
    kinds.add((answer, position(tab, ".cow").0 > 0.0))
    tab.click(answer)
    expect verdict(tab) == "Correct"
    tab.click("Next cow")
  }
}

test "nothing is marked or charted until the call is made" {
  tab = open_drill()
  wait(2s)
  expect tab.count(css(".marked, .chart, .pad [aria-pressed]")) == 0
  tab.click("Left hind")
  expect tab.count(css(".chart")) == 1 and tab.count(css(".pad [aria-pressed=true]")) == 1
}

test "no call is taken before she's in sight, or after one has been made" {
  tab = open_drill()
  expect tab.is_disabled("Sound")
  wait(1500ms)
  tab.click("Sound")
  expect tab.is_disabled("Sound") and tab.is_focused("Next cow")
}

test "she goes in after a few strides, and can be walked back the other way" {
  tab = open_drill()
  (facing, answer) = (position(tab, ".cow").0, diagnose(tab))
  wait(9s)
  expect not tab.is_visible("Walk her back")
  wait(1s)
  tab.click("Walk her back")
  expect tab.is_visible("Pass 2") and position(tab, ".cow").0 == -facing
  expect diagnose(tab) == answer
}

test "she waits in the lane while the learner is in the study pen" {
  tab = open_drill()
  answer = diagnose(tab)
  tab.click("Study pen")
  wait(12s)
  tab.click("Drill")
  expect not tab.is_visible("Walk her back")
  tab.click(answer)
  expect verdict(tab) == "Correct"
}

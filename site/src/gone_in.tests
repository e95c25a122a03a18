// What's left in the lane once a cow has gone in.
import test_tabs { BrowserTab, css, wait }
import ./chance { Chance, LoadedDice, dice_for }
import ./chosen_cows { open_slow_page, send_in }
import ./herd_check { begin_check }
import ./rules/check { herd_of }
import ./rules/signs { Condition, Signs }
import ./rules/legs { Answer }

with test_tabs, Chance = LoadedDice {}

// Each foot has its own trail.
fn trails(tab: BrowserTab) -> Int { tab.count(css(".lane .prints")) }

fn expect_prints_until_she_goes_in(tab: BrowserTab) {
  wait(11s)
  expect trails(tab) == 4 and tab.count(css(".gone-in")) == 0
  wait(1s)
  expect trails(tab) == 0 and tab.count(css(".gone-in")) == 1
}

test "in the drill, she leaves prints until she has gone in, on each pass, and on her replay" {
  set_time_limit(1m)
  tab = open_slow_page()
  send_in(tab, dice_for(each(Answer.sore(:left_hind), Answer.sound), is_test: true))
  expect_prints_until_she_goes_in(tab)
  tab.click("Walk her back")
  expect_prints_until_she_goes_in(tab)
  tab.click("Left hind")
  expect trails(tab) == 4

  // These two walk on for longer than a pass takes.
  for place in ["Drill", "Study pen"] {
    tab.click(place)
    wait(12s)
    expect trails(tab) == 4
  }
}

test "in a check, she leaves prints until she has gone in" {
  set_time_limit(1m)
  condition = each(Condition.lame(:left_hind, Signs { short_step: 5 }), Condition.sound)
  Chance.herd = herd_of(_ => condition)
  tab = begin_check()
  tab.click("Send her in")
  expect_prints_until_she_goes_in(tab)
}

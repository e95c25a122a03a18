// What's left in the lane once a cow has gone in.
import random
import test_tabs { BrowserTab, becomes_true, css, wait }
import ./chance { Chance, LoadedDice, dice_for }
import ./helpers/browser { open_page }
import ./helpers/examples { herd_of }
import ./helpers/readings { describe, expect_alike }
import ./helpers/steps { send_in_afresh }
import ./rules/deal { Dice }
import ./rules/herd
import ./rules/legs { Answer, Leg }
import ./rules/signs { Condition, Sign, Signs }
import ./rules/skill { Skill }
import ./rules/skills { Skills }

with test_tabs, Chance = LoadedDice {}

// Each foot has its own trail.
fn trails(tab: BrowserTab) -> Int { tab.count(css(".lane .prints")) }

fn expect_prints_until_she_goes_in(tab: BrowserTab) {
  wait(11s)
  expect trails(tab) == 4 and tab.count(css(".gone-in")) == 0
  wait(1s)
  expect trails(tab) == 0 and tab.count(css(".gone-in")) == 1
}

test "in the drill, she leaves prints until she has gone in, on each pass, and on her replay" {
  set_time_limit(1m)
  tab = open_page()
  send_in_afresh(tab, dice_for(each(Answer.sore(:left_hind), Answer.sound), is_test: true))
  expect_prints_until_she_goes_in(tab)
  tab.click("Walk her back")
  expect_prints_until_she_goes_in(tab)
  tab.click("Left hind")
  expect trails(tab) == 4

  // These two walk on for longer than a pass takes.
  for place in ["Drill", "Study pen"] {
    tab.click(place)
    wait(12s)
    expect trails(tab) == 4
  }
}

test "in a check, she leaves prints until she has gone in" {
  set_time_limit(1m)
  condition = each(Condition.lame(:left_hind, Signs { short_step: 5 }), Condition.sound)
  Chance.herd = herd_of(_ => condition)
  tab = open_page(at: "Herd check")
  tab.click("Start a check")
  tab.click("Send her in")
  expect_prints_until_she_goes_in(tab)
}

// All that's on the page once the cow that `send` sends in has gone in, for a learner of its own.
fn page_after(browser: Str, send: fn(BrowserTab)) -> List<Text> {
  tab = open_page(browser: browser)
  send(tab)
  expect becomes_true(12s, () => tab.count(css(".gone-in")) == 1)
  page = [tab.screen()] + describe(tab, "main")
  tab.close()
  page
}

// Her signs follow from his record, so that's drawn at random, as her looks and heading are.
test "once any cow of the drill has gone in, the page is as it would be if she were sound" {
  set_time_limit(8m)
  draw = each(0..3)
  var rng = random.new(draw), skills = Skills {}
  for sign in Sign.all {
    skills.at(sign) = Skill { level: rng.between(1, 5), tests: rng.below(9) }
  }

  dice = Dice { ..deal.roll(rng.below(1000), 0), answer: :sound, is_test: draw > 0 }
  sound = page_after("sound", tab => send_in_afresh(tab, dice, skills: skills))
  for leg in Leg.all {
    lame = Dice { ..dice, answer: :sore(leg) }
    expect_alike(page_after(leg.name, tab => send_in_afresh(tab, lame, skills: skills)), sound)
  }
}

fn send_in_a_herd_of(tab: BrowserTab, condition: Condition) {
  Chance.herd = herd_of(_ => condition)
  for button in ["Herd check", "Start a check", "Send her in"] { tab.click(button) }
}

test "once any cow of a herd has gone in, the page is as it would be if she were sound" {
  set_time_limit(8m)
  sound = page_after("sound", tab => send_in_a_herd_of(tab, :sound))
  for index, cow in herd.deal_herd(0, each(0..3)) {
    if cow.condition == :sound { continue }
    expect_alike(page_after("{index}", tab => send_in_a_herd_of(tab, cow.condition)), sound)
  }
}

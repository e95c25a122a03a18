// What counts as a second look, and what a call that follows one is worth.
import test_tabs { BrowserTab, css, wait }
import ./chance { Chance, LoadedDice, dice_for }
import ./helpers/browser { open_page, saved }
import ./helpers/examples { due_for_a_test }
import ./helpers/readings { coaching_shown, totals_shown, verdict_shown }
import ./helpers/steps { send_in_afresh }
import ./rules/deal
import ./rules/legs { answers }
import ./rules/progress
import ./rules/signs { Sign }
import ./rules/skill { Skill }
import ./rules/skills { Skills }

with test_tabs, Chance = LoadedDice {}

const practice: List<Text> = ["Second look: this cow is now practice."]

fn notice(tab: BrowserTab) -> List<Text> { tab.texts(css(".practice")) }

// Sends in a test of this sign, who's lame on her left hind. The sign's next few turns follow.
fn send_in_a_test(tab: BrowserTab, sign: Sign, skill: Skill) {
  send_in_afresh(
    tab,
    dice_for(:sore(:left_hind), is_test: true),
    skills: due_for_a_test(sign, skill),
  )
  wait(2s)
}

fn walk_her_back(tab: BrowserTab) {
  wait(12s)
  expect notice(tab) == []
  tab.click("Walk her back")
  expect notice(tab) == practice
}

test "a pass after a pause is practice, and the next one without a pause fades the sign" {
  tab = open_page()
  send_in_a_test(tab, :short_step, Skill { hits: 2 })
  is_by_key = each(false, true)
  for button in ["Pause", "Play"] {
    if is_by_key { tab.press("p") } else { tab.click(button) }
    expect notice(tab) == practice
  }

  tab.click("Left hind")
  expect verdict_shown(tab) == "Correct"
  expect saved(tab).skills.short_step == Skill { hits: 2, tests: 1, recent: [:named] }
  expect coaching_shown(tab)
    == "She tested the short step alone. You took a second look, so it stays obvious and your run is unchanged."

  // Pausing her replay has no bearing on the next cow.
  tab.click("Pause")
  tab.click("Next cow")
  wait(2s)
  tab.click("Left hind")
  expect saved(tab).skills.short_step == Skill { level: 4, tests: 2, recent: [:named, :named] }
  expect saved(tab).correct_on_first_pass == 1
}

test "after a second look, a pass doesn't end a run of misses and a miss adds to it" {
  tab = open_page()
  send_in_a_test(tab, :head_nod, Skill { level: 4, misses: 1 })
  walk_her_back(tab)
  tab.click("Left hind")
  expect saved(tab).skills.head_nod == Skill { level: 4, misses: 1, tests: 1, recent: [:named] }
  tab.click("Next cow")
  wait(2s)
  tab.click("Pause")
  tab.click("Sound")
  expect saved(tab).skills.head_nod == Skill { level: 5, tests: 2, recent: [:named, :overlooked] }
  expect coaching_shown(tab)
    == "She tested the head nod alone. That's two misses in a row, so it goes back from clear to obvious."
}

test "neither a visit to the study pen nor a pause once she's gone in is a second look" {
  tab = open_page()
  send_in_a_test(tab, :brief_stance, Skill { level: 1, hits: 2 })
  tab.click("Study pen")
  tab.click("Pause")
  tab.press("p")
  tab.click("Drill")
  wait(12s)
  tab.press("p")
  expect tab.is_visible("Walk her back") and notice(tab) == []
  tab.click("Left hind")
  expect saved(tab).skills.brief_stance.is_mastered() and saved(tab).correct_on_first_pass == 1
}

test "nothing that he does before he calls her undoes a second look" {
  tab = open_page()
  send_in_a_test(tab, :arched_back, Skill { level: 1, hits: 2 })
  for letter in ["p", "p", "n", "b"] { tab.press(letter) }
  tab.click("Your record")
  tab.click("Drill")
  wait(12s)
  tab.press("p")
  expect tab.is_visible("Walk her back") and notice(tab) == practice

  // The wrong leg passes a test of the arch, so that's practice too.
  tab.click("Right front")
  expect saved(tab).skills.arched_back == Skill { level: 1, hits: 2, tests: 1, recent: [:noticed] }
  expect coaching_shown(tab).contains("You took a second look, so it stays faint")
}

test "a newcomer who pauses a hundred cows, and calls them all correctly, fades nothing" {
  set_time_limit(5m)
  tab = open_page()
  for i in 0..100 {
    Chance.dice = deal.roll(i, 1000 + i)
    tab.press("n")
    wait(1300ms)
    expect notice(tab) == []
    tab.press("p")
    expect notice(tab) == practice
    tab.click(css(".for-{Chance.dice.answer.name()}"))
  }

  tab.click("Your record")
  expect totals_shown(tab) == ["100", "100", "0"]
  expect tab.texts(css(".sign .level")) == ["obvious", "obvious", "obvious", "obvious"]
  progress = saved(tab)
  tests = Sign.all.map(sign => progress.skills.at(sign).tests).sorted()
  expect progress.tally.size == answers.size and 6 < tests[0] and tests[3] <= tests[0] + 1
}

test "a false alarm counts against the arch, however long he looked" {
  tab = open_page()
  send_in_afresh(tab, dice_for(:sound), skills: Skills {
    arched_back: Skill { level: 3, misses: 1 },
  })

  walk_her_back(tab)
  tab.click("Left hind")
  expect verdict_shown(tab) == "False alarm"
  expect saved(tab).skills == Skills { arched_back: Skill { level: 4 } }
}

test "a second look in one tab leaves the cow in another tab a test" {
  (paused, unpaused) = (open_page(), open_page())
  for tab in [paused, unpaused] { send_in_a_test(tab, :head_nod, Skill {}) }
  paused.click("Pause")
  expect notice(paused) == practice and notice(unpaused) == []
  for tab in [unpaused, paused] { tab.click("Left hind") }
  expect saved(paused).skills.head_nod == Skill { hits: 1, tests: 2, recent: [:named, :named] }
}

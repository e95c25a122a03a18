import test_tabs { BrowserTab, css, wait }
import ./chance { Chance, LoadedDice }
import ./helpers/browser { open_page, save, saved }
import ./helpers/examples { example_calls, example_check_after, herd_of, turn_of }
import ./helpers/onlooker { diagnose, onlooker_rate }
import ./helpers/readings { describe, expect_alike }
import ./helpers/steps { call_cows }
import ./keys { keys_for }
import ./rules/check { Check }
import ./rules/legs { Answer }
import ./rules/progress { Progress }
import ./rules/signs { Condition, Signs }
import ./rules/skill { Skill }
import ./rules/skills { Skills }

with test_tabs, Chance = LoadedDice {}

fn saved_calls(tab: BrowserTab) -> List<Answer> { saved(tab).check?.calls else [] }
fn card(tab: BrowserTab) -> List<Text> { tab.texts(css(".lane-card :is(h2, p)")) }
fn walked(tab: BrowserTab) -> Text { tab.attribute(css("progress"), "value") else "" }

test "each cow is drawn as she was dealt, so an onlooker finds every sore leg" {
  set_time_limit(3m)
  tab = open_page(at: "Herd check", frame_rate: onlooker_rate)
  tab.click("Start a check")
  for index, cow in Chance.herd {
    expect tab.is_visible("Cow {index + 1} of 20")
    tab.click("Send her in")
    expect tab.name_of(css(".lane"))
      == "{cow.look.name} the {cow.look.coat.breed}, walking {cow.heading.name}"
    answer = diagnose(tab)
    expect answer == cow.condition.answer().label()

    // The report needs Chromium, where the onlooker is six times slower.
    if index < 19 { tab.click(answer) }
  }

  expect saved_calls(tab) == Chance.herd[..19].map(cow => cow.condition.answer())
}

test "no call is taken before she's in sight, and the keyboard goes on to the next cow" {
  tab = open_page(at: "Herd check")
  tab.click("Start a check")
  expect card(tab) == ["Cow 1 is waiting", "She passes only once."] and tab.is_disabled("Sound")
  for key in ["x", "enter", "x"] { tab.press(key) }
  expect tab.is_disabled("Sound") and saved_calls(tab) == []
  wait(1300ms)
  tab.click("Left hind")
  tab.press("x")
  expect saved_calls(tab) == [:sore(:left_hind)] and tab.is_focused("Send her in")
  expect card(tab) == ["Cow 2 is waiting", "You called cow 1 left hind."]
}

test "she passes once, with no pause, while the drill's cow waits on her first look" {
  tab = open_page()
  tab.press("n")
  wait(5600ms)
  halfway = walked(tab)
  tab.click("Herd check")
  for key in ["n", "n"] { tab.press(key) }
  wait(2s)
  for key in ["p", "b", "n"] { tab.press(key) }
  expect tab.count(css("main button:not(.pad *)")) == 1 and tab.is_visible("Give up")
  wait(9s)
  expect card(tab) == []
  wait(1s)
  for key in ["b", "p", "n"] { tab.press(key) }
  expect card(tab) == ["Cow 1 has gone in", "Make your call."] and walked(tab) == "7.5"
  expect tab.count(css("main button:not(.pad *)")) == 1
  tab.press("x")
  expect saved_calls(tab) == [:sound] and saved(tab).cows_seen() == 0

  tab.click("Drill")
  expect walked(tab) == halfway and tab.is_visible("Pass 1") and tab.is_visible("Pause")
  wait(1s)
  expect walked(tab) != halfway
  tab.press("x")
  expect saved(tab).correct_on_first_pass == 1 and saved_calls(tab) == [:sound]
}

test "another screen holds her, and its keys don't reach her" {
  tab = open_page(at: "Herd check")
  tab.click("Start a check")
  tab.press("n")
  wait(3s)
  so_far = walked(tab)
  for place in ["Study pen", "Your record", "Drill"] {
    tab.click(place)
    wait(5s)
    tab.press("x")
  }

  tab.click("Herd check")
  expect walked(tab) == so_far and saved_calls(tab) == []
  wait(9s)
  expect card(tab)[0] == "Cow 1 has gone in"
}

// All that shows as cow 1 waits, passes, has gone in and has been called.
fn first_cow_shown(condition: Condition, called: Answer, browser: Str) -> List<Text> {
  Chance.herd = herd_of(_ => condition)
  tab = open_page(at: "Herd check", browser: browser)
  var shown = List<Text>()
  for (key, time) in [("n", 0s), ("n", 5s), ("p", 7s), (keys_for(:call(called)), 0s)] {
    tab.press(key)
    wait(time)
    shown.append(describe(tab, "#herd-check", ignores_her_walk: true) + [tab.screen()])
  }

  for place in ["Your record", "Drill"] {
    tab.click(place)
    shown.push(tab.screen())
  }

  tab.close()
  shown
}

test "only her walk tells a lame cow from a sound one, and nothing tells if the call was right" {
  set_time_limit(3m)
  called = each(Answer.sound, Answer.sore(:left_hind))
  limp = Signs { short_step: 5, brief_stance: 5, head_nod: 5, arched_back: 5 }
  sound = first_cow_shown(:sound, called, "one")
  lame = first_cow_shown(:lame(:left_hind, limp), called, "another")
  expect_alike(lame, sound, more_lines_than: 900)
}

test "after a reload she has gone in, and a late call from another tab is dropped" {
  set_time_limit(2m)
  first = open_page(at: "Herd check")
  first.click("Start a check")
  call_cows(first, example_calls()[..6])
  first.press("n")
  wait(500ms)
  first.reload()
  first.click("Herd check")
  second = open_page(at: "Herd check")
  for tab in [first, second] {
    tab.press("n")
    expect tab.is_visible("Cow 7 of 20") and card(tab)[0] == "Cow 7 has gone in"
    expect tab.count(css(".cow")) == 0 and tab.is_enabled("Sound")
  }

  second.click("Left hind")
  first.press("w")
  expect card(first) == ["Cow 8 is waiting", "You called cow 7 left hind."]
  expect saved_calls(first) == example_calls()[..7]
  call_cows(first, example_calls()[7..])
  for tab in [first, second] { tab.press("x") }
  expect saved(second).cows_seen() == 20 and saved(second).past_checks.size == 1
}

test "a cow who's passing in one tab has gone in in another, and leaves both when she's called" {
  first = open_page(at: "Herd check")
  first.click("Start a check")
  second = open_page(at: "Herd check")
  first.press("n")
  second.press("n")
  expect first.count(css(".cow")) == 1 and second.count(css(".cow")) == 0
  for key in ["x", "n"] { second.press(key) }
  expect first.count(css(".cow")) == 0 and second.count(css(".cow")) == 1
  expect card(first)[0] == "Cow 2 has gone in"
}

// Another tab makes this change, and this one misses the news.
fn change_unheard(tab: BrowserTab, change: fn(edit Progress)) {
  var progress = saved(tab)
  change(edit progress)
  save(tab, progress, is_heard: false)
}

test "a tab that has fallen behind can't call the next cow, or show one a second time" {
  tab = open_page(at: "Herd check")
  tab.click("Start a check")
  tab.press("n")
  wait(2s)
  change_unheard(tab, progress => {
    progress.call_in_check(turn_of(progress), :sore(:left_hind), Clock.now())
    expect progress.send_in(turn_of(progress))
  })

  expect tab.is_visible("Cow 1 of 20")
  tab.press("x")
  expect saved_calls(tab) == [:sore(:left_hind)] and card(tab)[0] == "Cow 2 has gone in"

  tab.press("x")
  change_unheard(tab, progress => { expect progress.send_in(turn_of(progress)) })
  tab.click("Send her in")
  expect card(tab)[0] == "Cow 3 has gone in" and tab.count(css(".cow")) == 0
}

test "giving up asks first, records and reveals nothing, and the next check is of a new herd" {
  set_time_limit(2m)
  tab = open_page(at: "Herd check")
  (screen, record) = (tab.screen(), saved(tab))
  tab.click("Start a check")
  call_cows(tab, example_calls()[..12])
  tab.click("Give up")
  tab.click("Go on")
  expect tab.is_visible("Cow 13 of 20") and saved_calls(tab).size == 12
  tab.click("Give up")
  tab.click("Give it up")
  expect tab.screen() == screen and saved(tab) == record

  Chance.herd = Chance.herd.reversed()
  for key in ["n", "n"] { tab.press(key) }
  expect tab.is_visible("Cow 1 of 20") and saved(tab).check?.awaiting() == Chance.herd[0]
}

test "being asked about giving up doesn't pause her, and keys don't call her meanwhile" {
  tab = open_page(at: "Herd check")
  tab.click("Start a check")
  tab.press("n")
  tab.click("Give up")
  wait(12s)
  tab.press("x")
  tab.click("Go on")
  expect card(tab)[0] == "Cow 1 has gone in"
}

test "a yes to giving up doesn't end a check that another tab has begun since" {
  first = open_page(at: "Herd check")
  first.click("Start a check")
  second = open_page(at: "Herd check")
  first.click("Give up")
  for button in ["Give up", "Give it up", "Start a check"] { second.click(button) }
  first.click("Give it up")
  expect first.is_visible("Cow 1 of 20") and second.is_visible("Cow 1 of 20")
}

test "a learner whose signs have faded is dealt the same herd as a newcomer" {
  tab = open_page(at: "Herd check")
  skills = Skills { head_nod: Skill { level: 1, hits: 2 }, arched_back: Skill { level: 3 } }
  save(tab, Progress { skills: each(Skills {}, skills) })
  tab.click("Start a check")
  expect saved(tab).check is some(check) and check == Check(check.id, Chance.herd)
}

test "a check goes on while storage is full, and is saved with the next call that can be" {
  tab = open_page(at: "Herd check")
  tab.click("Start a check")
  tab.set_storage_full(true)
  call_cows(tab, example_calls()[..3])
  expect tab.is_visible("Cow 4 of 20") and saved_calls(tab) == []
  tab.set_storage_full(false)
  call_cows(tab, example_calls()[3..5])
  expect saved_calls(tab) == example_calls()[..5]
}

test "partway through a newcomer's first check, each screen shows where he has got to" {
  tab = open_page(at: "Your record", record: example_check_after(13))
  expect tab.is_visible("No cows yet")
  expect tab.is_visible("The calls in your herd check will count when it's finished.")
  tab.click("Herd check")
  expect legs.answers.all(answer => tab.is_disabled(answer.label()))
  expect legs.answers.flat_map(answer => tab.texts(css(".for-{answer.name()} .key-hint")))
    == ["Q", "W", "A", "S", "X"]
  expect walked(tab) == "0"

  tab.click("Send her in")
  tab.reload()
  tab.click("Herd check")
  expect card(tab)[0] == "Cow 14 has gone in"
  expect walked(tab) == "7.5" and tab.attribute(css("progress"), "max") == "7.5"
}

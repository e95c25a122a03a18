import test_tabs { BrowserTab, css, wait }
import ./helpers/browser { open_page, saved }
import ./helpers/examples { due_for_a_test, past_warm_up }
import ./helpers/onlooker { diagnose, onlooker_rate, position }
import ./helpers/readings { coaching_shown, findings_shown, verdict_shown }
import ./rules/skill { Skill }

with test_tabs

test "an onlooker who sees only the drawing gets every cow right" {
  set_time_limit(10m)
  tab = open_page(frame_rate: onlooker_rate)
  tab.click("Send in the first cow")
  var kinds = Set<(Text, Bool)>()

  // It goes on until it has seen all five answers, on cows going each way.
  while kinds.size < 10 {
    answer = diagnose(tab)
    kinds.add((answer, position(tab, ".cow").0 > 0.0))
    tab.click(answer)
    expect verdict_shown(tab) == "Correct"
    tab.click("Next cow")
  }
}

test "nothing is marked or charted until the call is made" {
  tab = open_page(frame_rate: onlooker_rate)
  tab.click("Send in the first cow")
  wait(2s)
  expect tab.count(css(".marked, .chart, .pad [aria-pressed]")) == 0
  tab.click("Left hind")
  expect tab.count(css(".chart")) == 1 and tab.count(css(".pad [aria-pressed=true]")) == 1
}

test "no call is taken before she's in sight, or after one has been made" {
  tab = open_page(frame_rate: onlooker_rate)
  tab.click("Send in the first cow")
  expect tab.is_disabled("Sound")
  wait(1500ms)
  tab.click("Sound")
  expect tab.is_disabled("Sound") and tab.is_focused("Next cow")
}

test "she goes in after a few strides, and can be walked back the other way" {
  tab = open_page(frame_rate: onlooker_rate)
  tab.click("Send in the first cow")
  (facing, answer) = (position(tab, ".cow").0, diagnose(tab))
  wait(9s)
  expect not tab.is_visible("Walk her back")
  wait(1s)
  tab.click("Walk her back")
  expect tab.is_visible("Pass 2") and position(tab, ".cow").0 == -facing
  expect diagnose(tab) == answer
}

test "she waits in the lane while the learner is in the study pen" {
  tab = open_page(frame_rate: onlooker_rate)
  tab.click("Send in the first cow")
  answer = diagnose(tab)
  tab.click("Study pen")
  wait(12s)
  tab.click("Drill")
  expect not tab.is_visible("Walk her back")
  tab.click(answer)
  expect verdict_shown(tab) == "Correct"
}

// Passes over sound cows, and returns the answer for the first lame one.
fn watch_a_lame_cow(tab: BrowserTab) -> Text {
  loop {
    answer = diagnose(tab)
    if answer != "Sound" { return answer }
    tab.click("Sound")
    tab.click("Next cow")
  }
}

test "a call on the wrong side is marked, charted and explained" {
  tab = open_page(frame_rate: onlooker_rate)
  tab.click("Send in the first cow")
  answer = watch_a_lame_cow(tab)
  (side, some(end)) = answer.cut(' ') else panic("a leg has two words")
  mistake = "{if side == "Left" { "Right" } else { "Left" }} {end}"
  tab.click(mistake)
  expect verdict_shown(tab) == "Wrong side"
    and tab.texts(css("#verdict strong")) == [answer.lower_ascii()]
  expect tab.attribute(answer, "aria-pressed") == "true" and tab.name_of(css(".mistake")) == mistake
  expect tab.has_text(css(".foot.marked .name"), answer)
  expect findings_shown(tab)
    == ["Short step, obvious", "Brief stance, obvious", "Head nod, obvious", "Arched back, obvious"]

  // The words about her near side follow her when she's turned.
  for _ in 0..2 {
    place = if tab.count(css(".near .leg.marked")) == 1 { "near" } else { "far" }
    expect tab.has_text(css(".correction"), "on the {place} side")
    expect tab.texts(css(".foot.marked small")) == [place]
    tab.click("Turn her round")
  }
}

// The cows seen, those called correctly, and those called correctly on the first pass.
fn saved_totals(tab: BrowserTab) -> List<Int> {
  progress = saved(tab)
  [progress.cows_seen(), progress.total(:correct), progress.correct_on_first_pass]
}

test "calls are kept after a reload, and one on a second pass is counted apart" {
  tab = open_page(frame_rate: onlooker_rate)
  tab.click("Send in the first cow")
  tab.click(diagnose(tab))
  tab.click("Next cow")
  answer = diagnose(tab)
  wait(11s)
  tab.click("Walk her back")
  tab.click(answer)
  tab.reload()
  tab.click("Send in the next cow")
  expect tab.is_visible("2 correct of your last 2 cows")
  expect saved_totals(tab) == [2, 2, 1]
}

test "two tabs that drill at the same time add to one record" {
  (first, second) = (open_page(frame_rate: onlooker_rate), open_page(frame_rate: onlooker_rate))
  for tab in [first, second] { tab.click("Send in the first cow") }
  (first_answer, second_answer) = (diagnose(first), diagnose(second))
  first.click(first_answer)
  second.click(second_answer)
  first.click("Next cow")
  expect first.is_visible("2 correct of your last 2 cows")
  expect saved_totals(first) == [2, 2, 2]
}

test "each key makes the call that its button shows" {
  (letter, label) = each(
    ("q", "Left front"),
    ("w", "Right front"),
    ("a", "Left hind"),
    ("s", "Right hind"),
    ("x", "Sound"),
  )
  tab = open_page(frame_rate: onlooker_rate)
  tab.click("Send in the first cow")
  expect tab.texts(css("[aria-label='{label}'] .key-hint")) == [letter.upper_ascii()]
  wait(2s)
  tab.press(letter)
  called = if verdict_shown(tab) == "Correct" { ".pad [aria-pressed=true]" } else { ".mistake" }
  expect tab.name_of(css(called)) == label
}

test "keys that come too soon, too late or on another tab do nothing" {
  tab = open_page()
  for letter in ["q", "b", "n", "q"] { tab.press(letter) }
  wait(2s)
  introduction = tab.texts(css("hgroup p"))
  for letter in ["n", "b"] { tab.press(letter) }
  tab.click("Study pen")
  tab.press("x")
  tab.click("Drill")
  expect tab.texts(css("hgroup p")) == introduction and tab.is_visible("Pass 1")
  expect saved_totals(tab)[0] == 0

  tab.press("p")
  wait(20s)
  expect tab.count(css(".gone-in")) == 0
  tab.press("p")
  wait(10s)
  for letter in ["b", "b", "x", "q"] { tab.press(letter) }
  expect saved_totals(tab)[0] == 1
}

test "a third hit in a row fades a sign, and the next cow to show it shows less" {
  set_time_limit(3m)
  record = past_warm_up(due_for_a_test(:head_nod, Skill { hits: 2 }))
  tab = open_page(record: record, frame_rate: onlooker_rate)
  tab.click("Send in the next cow")
  tab.click(diagnose(tab))
  while tab.count(css(".coaching")) == 0 { call_the_next_cow(tab) }
  expect findings_shown(tab) == ["Head nod, obvious"]
  expect coaching_shown(tab)
    == "She tested the head nod alone. That's 3 in a row, so it fades from obvious to clear."

  call_the_next_cow(tab)
  while tab.is_visible("No signs") { call_the_next_cow(tab) }
  expect tab.is_visible("Head nod, clear") and tab.has_text(css(".topline"), "s 16 cm")
  tab.click("Next cow")
  expect tab.texts(css(".reminders .level")) == ["obvious", "obvious", "clear", "obvious"]
}

fn call_the_next_cow(tab: BrowserTab) {
  tab.click("Next cow")
  tab.click(diagnose(tab))
}

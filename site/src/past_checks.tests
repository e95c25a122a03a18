import test_tabs { BrowserTab, css }
import ./chance { Chance, LoadedDice }
import ./helpers/browser { open_page, resize, save, saved }
import ./helpers/examples {
  advance_check, example_calls, first_check_after, herd_of, noon, past_warm_up, start_next_check,
}
import ./helpers/readings { totals_shown }
import ./helpers/steps { call_at_once, play_a_check }
import ./helpers/windows { tiny_phone }
import ./rules/legs { Answer }
import ./rules/progress { Progress }
import ./rules/skill { Skill }
import ./rules/skills { Skills }

with test_tabs, Chance = LoadedDice {}

fn strengths(tab: BrowserTab) -> List<Text> { tab.texts(css(".strengths dd")) }

// Each check's date and three figures.
fn listed(tab: BrowserTab) -> List<List<Text>> {
  cells = tab.texts(css(".past-checks td"))
  List.filled_by(cells.size / 4, i => cells[4 * i..4 * i + 4].map(text => text))
}

test "a finished check joins his totals, mix-ups and recent calls, and is listed" {
  set_time_limit(2m)
  tab = open_page(at: "Herd check")
  play_a_check(tab, example_calls())
  for _ in 0..2 {
    tab.click("Your record")
    expect totals_shown(tab) == ["20", "15", "15"]
    expect tab.texts(css(".kinds dd")) == ["1", "1", "0", "1", "2"]
    mistakes = [5, 7, 11, 14, 20].map(n => tab.name_of(css(".recent li:nth-child({n})")))
    expect mistakes
      == ["False alarm", "Wrong side", "False alarm", "Missed a lame cow", "Wrong end"]
    expect tab.texts(css(".past-checks th"))
      == ["Finished", "Lame cows caught", "Correct leg", "False alarms"]
    expect listed(tab) == [["Mar 1, 2027, 9:00 AM", "4 of 5", "2 of 4", "2 of 15"]]
    expect tab.texts(css(".strengths dt")).map(word => word.lower_ascii())
      == ["obvious", "clear", "moderate", "slight", "faint"]
    expect strengths(tab) == ["1 of 1", "1 of 1", "1 of 1", "1 of 1", "0 of 1"]
    tab.reload()
  }
}

test "Your record is as it was until the twentieth call, and his signs are even then" {
  set_time_limit(2m)
  skills = Skills {
    arched_back: Skill { level: 3, misses: 1 },
    head_nod: Skill { level: 1, hits: 2, tests: 14, recent: [:named, :named] },
  }

  tab = open_page(at: "Herd check")
  save(tab, past_warm_up(skills))
  tab.click("Your record")
  before = tab.screen()
  for button in ["Herd check", "Start a check"] { tab.click(button) }
  call_at_once(tab, example_calls()[..19])
  tab.click("Your record")
  expect tab.screen() == before
  tab.click("Herd check")
  call_at_once(tab, example_calls()[19..])
  expect saved(tab).skills == skills and saved(tab).cows_seen() == 50
}

test "the last ten checks are listed, newest first, and only they count toward each strength" {
  set_time_limit(2m)
  var progress = first_check_after(List.filled(20, Answer.sound), herd: herd_of(_ => :sound))
  tab = open_page(at: "Your record", time_zone: "Pacific/Auckland")
  save(tab, progress)

  // Noon in Greenwich is the next day in Auckland.
  expect listed(tab)
    == [["Jan 16, 2027, 1:00 AM", "No cow was lame", "No lame cow was caught", "0 of 20"]]
  expect strengths(tab) == List.filled(5, Text("None came by"))
    and not tab.screen().contains("0 of 0")

  for day in 1..=10 {
    start_next_check(edit progress, "{day}")
    advance_check(edit progress, example_calls(), now: noon + 24h * day)
  }

  save(tab, progress)
  expect totals_shown(tab)[0] == "220" and listed(tab).size == 10
  for index, check in listed(tab) {
    expect check == ["Jan {26 - index}, 2027, 1:00 AM", "4 of 5", "2 of 4", "2 of 15"]
  }

  expect strengths(tab) == ["10 of 10", "10 of 10", "10 of 10", "10 of 10", "0 of 10"]
  resize(tab, tiny_phone)
  expect not tab.overflows_horizontally(css("html, .past-checks, .past-checks :has(> table)"))
}

fn expect_to_start_over(tab: BrowserTab) {
  for button in ["Your record", "Start over", "Erase it"] { tab.click(button) }
  tab.reload()
  tab.click("Your record")
  expect tab.is_visible("No cows yet") and tab.count(css(".past-checks, footer")) == 0
  tab.click("Herd check")
  expect tab.is_visible("Start a check") and saved(tab) == Progress {}
}

test "starting over erases the list, the report and a check that's under way" {
  set_time_limit(2m)
  tab = open_page(at: "Herd check")
  play_a_check(tab, example_calls())
  if each(false, true) {
    for button in ["Start another check", "Start another"] { tab.click(button) }
    call_at_once(tab, example_calls()[..4])
    expect tab.is_visible("Cow 5 of 20")
  }

  expect_to_start_over(tab)
}

test "a newcomer whose first check is under way can start over too" {
  tab = open_page(at: "Herd check")
  tab.click("Start a check")
  call_at_once(tab, [:sound])
  expect_to_start_over(tab)
}

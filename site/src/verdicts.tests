// What's said of a cow once she has been called, in the drill and on a report.
import test_tabs { BrowserTab, css, wait }
import ./chance { Chance, LoadedDice, dice_for }
import ./helpers/browser { open_page }
import ./helpers/examples { due_for_a_test, example_check_after }
import ./helpers/readings { coaching_shown }
import ./helpers/sight { read }
import ./helpers/steps { call_cows, send_in_afresh }
import ./rules/skill { Skill }

with test_tabs, Chance = LoadedDice {}

const circle = "M2 12a10 10 0 1 0 20 0a10 10 0 1 0 -20 0z"
const tick_in_a_circle = "{circle}M16 9l-5.5 5.5L8 12"
const cross_in_a_circle = "{circle}M15 9l-6 6M9 9l6 6"

// Its icon, its verdict and its sentence.
fn heading_shown(tab: BrowserTab, id: Str) -> List<Text> {
  [read(tab, "#{id} h2 path", "d")] + tab.texts(css("#{id} > *"))
}

test "on a report, a chosen cow has her verdict, what she was and what she was called" {
  set_time_limit(1m)
  tab = open_page(at: "Herd check", record: example_check_after(20))
  for (number, icon, verdict, sentence) in [
    (1, tick_in_a_circle, "Correct", "Cow 1 is sound. You called her sound."),
    (3, tick_in_a_circle, "Correct", "Cow 3 is lame on her left hind. You called her left hind."),
    (5, cross_in_a_circle, "False alarm", "Cow 5 is sound. You called her right hind."),
    (
      7,
      cross_in_a_circle,
      "Wrong side",
      "Cow 7 is lame on her right hind. You called her left hind.",
    ),
  ] {
    tab.click("See cow {number}")
    expect heading_shown(tab, "chosen-cow") == [icon, verdict, sentence]
    expect tab.is_focused(css("#chosen-cow"))
    expect tab.count(css("#chosen-cow.correct")) == if verdict == "Correct" { 1 } else { 0 }
    expect tab.has_text(css(".chart"), "Dashes are a sound stance.") == (number == 3)
  }
}

test "in the drill, a sound cow is a correct call or a false alarm" {
  tab = open_page()
  call_cows(tab, [:sound])
  expect heading_shown(tab, "verdict") == [tick_in_a_circle, "Correct", "Clover is sound."]
  expect tab.count(css("#verdict.correct")) == 1 and tab.count(css(".correction")) == 0

  call_cows(tab, [:sore(:left_hind)])
  expect heading_shown(tab, "verdict") == [cross_in_a_circle, "False alarm", "Clover is sound."]
  expect tab.count(css("#verdict.correct")) == 0
  expect tab.texts(css(".correction")) == ["Her left hind moves just as her right hind does."]
}

test "the wrong leg in a test of the arch is corrected, and masters it all the same" {
  tab = open_page()
  skills = due_for_a_test(:arched_back, Skill { level: 1, hits: 2 })
  send_in_afresh(tab, dice_for(:sore(:left_hind), is_test: true), skills: skills)
  wait(2s)
  tab.click("Right front")
  expect heading_shown(tab, "verdict")
    == [cross_in_a_circle, "Wrong side and end", "Clover is lame on her left hind."]
  expect tab.texts(css(".correction")) == [
    "Her hind feet don't match each other, and her other two do. Walking rightward, she has her right side toward you, and the sore leg is on the far side.",
  ]
  expect coaching_shown(tab)
    == "She tested the arched back, so calling any leg passes. You've mastered it at its faintest."
}

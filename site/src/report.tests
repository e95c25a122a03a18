import test_tabs { BrowserTab, css }
import ./chance { Chance, LoadedDice, dice_for }
import ./helpers/browser { open_page, resize, saved }
import ./helpers/examples { example_calls, example_herd, herd_of }
import ./helpers/onlooker { diagnose, onlooker_rate }
import ./helpers/readings { cross_icon, figures_shown, findings_shown, tick_icon }
import ./helpers/sight { read }
import ./helpers/steps { call_at_once, call_cows, play_a_check }
import ./helpers/windows { small_phone }
import ./rules/legs { Answer }
import ./rules/signs { Signs }

with test_tabs, Chance = LoadedDice {}

test "the report has the figures, the trim list and the missed cows, even after a reload" {
  set_time_limit(2m)
  tab = open_page(at: "Herd check")
  tab.click("Start a check")
  call_cows(tab, example_calls()[..19])
  expect tab.count(css(".report")) == 0
  call_cows(tab, example_calls()[19..])
  expect tab.is_focused(css("#report"))
  for _ in 0..2 {
    expect tab.texts(css(".figures dt")) == ["Lame cows caught", "Correct leg", "False alarms"]
    expect figures_shown(tab) == ["4 of 5", "2 of 4", "2 of 15"]
    expect tab.texts(css(".trim-list tr")) == [
      "Cow Your call She was Verdict",
      "Cow 3 Left hind Left hind",
      "Cow 5 Right hind Sound",
      "Cow 7 Left hind Right hind",
      "Cow 8 Left front Left front",
      "Cow 11 Left front Sound",
      "Cow 20 Right front Right hind",
    ]
    expect tab.texts(css(".missed tbody tr")) == ["Cow 14 Sound Left hind"]
    tab.reload()
    tab.click("Herd check")
  }
}

// The icon in each row of the trim list, and what a screen reader says for it.
fn marks(tab: BrowserTab) -> List<(Text, Text)> {
  List.filled_by(tab.count(css(".trim-list tbody tr")), index => {
    mark = ".trim-list tbody tr:nth-child({index + 1} of :has(button)) [role=img]"
    (read(tab, "{mark} path", "d"), tab.name_of(css(mark)))
  })
}

test "the trim list has a tick for each correct call, and a cross and a verdict for each mistake" {
  set_time_limit(2m)
  Chance.herd = herd_of(number => {
    if number is 3 | 7 | 8 { example_herd()[number - 1].condition } else { :sound }
  })

  tab = open_page(at: "Herd check")
  play_a_check(tab, example_calls()[..8] + List.filled(12, Answer.sound))
  resize(tab, small_phone)
  expect tab.texts(css(".figures > :nth-child(2) > *"))[..2] == ["Correct leg", "2 of 3"]
  expect tab.texts(css(".trim-list td button")) == ["Cow 3", "Cow 5", "Cow 7", "Cow 8"]
  expect marks(tab) == [
    (tick_icon, "Correct"),
    (cross_icon, "False alarm"),
    (cross_icon, "Wrong side"),
    (tick_icon, "Correct"),
  ]
  expect not tab.overflows_horizontally(css("html, .trim-list :is(:has(> table), th, td)"))
  tab.click("Your record")
  expect tab.texts(css(".past-checks :is(th, td):nth-child(3)")) == ["Correct leg", "2 of 3"]
  expect not tab.overflows_horizontally(css("html"))
}

test "choosing a cow replays her with her sore leg marked, above her chart, with her findings" {
  set_time_limit(3m)
  tab = open_page(at: "Herd check")
  play_a_check(tab, example_calls())
  tab.set_frame_rate(onlooker_rate)
  expect tab.count(css(".chart")) == 0
  tab.click("Cow 14")
  expect diagnose(tab) == "Left hind"

  // She walks rightward, so her left legs are the far ones.
  expect tab.count(css(".leg.marked")) == 1 and tab.count(css(".far .leg.hind.marked")) == 1
  expect tab.texts(css(".foot.marked .name")) == ["Left hind far"]
  expect findings_shown(tab) == ["Head nod, faint"]
  expect tab.texts(css("#chosen-cow > *"))
    == ["Missed a lame cow", "Cow 14 is lame on her left hind. You called her sound."]
  lane = tab.bounding_box(css(".lane"))
  expect lane.y + lane.height <= tab.bounding_box(css(".chart")).y

  for index, cow in Chance.herd {
    tab.click("See cow {index + 1}")
    expect tab.name_of(css(".lane"))
      == "{cow.look.name} the {cow.look.coat.breed}, walking {cow.heading.name}"
    expect tab.count(css(".foot.marked.{cow.condition.answer().name()}, .chart:not(:has(.marked))"))
      == 1
    expect tab.is_visible("No signs") == (cow.condition == :sound)
  }
}

test "a figure or a list with nothing in it says so in words" {
  set_time_limit(2m)
  (condition, expected) = each(
    (signs.Condition.sound, ["No cow was lame", "No lame cow was caught", "0 of 20"]),
    (
      signs.Condition.lame(:left_hind, Signs { head_nod: 1 }),
      ["0 of 20", "No lame cow was caught", "No cow was sound"],
    ),
  )
  Chance.herd = herd_of(_ => condition)
  tab = open_page(at: "Herd check")
  play_a_check(tab, List.filled(20, Answer.sound))
  expect figures_shown(tab) == expected.map(text => Text(text))
    and not tab.screen().contains("0 of 0")
  expect tab.texts(css(".trim-list p"))
    == ["Your trim list is empty, since you called no cow lame."]
  expect tab.is_visible("You missed no lame cow.") == (condition == :sound)
}

test "the report stays through keys and the drill, until he starts another check" {
  set_time_limit(2m)
  tab = open_page(at: "Herd check")
  play_a_check(tab, example_calls())
  for key in ["n", "x", "enter", "space"] { tab.press(key) }
  tab.click("Drill")
  call_cows(tab, [:sound])
  tab.click("Herd check")
  expect figures_shown(tab) == ["4 of 5", "2 of 4", "2 of 15"] and saved(tab).cows_seen() == 21
  for button in ["Start another check", "Start another"] { tab.click(button) }
  expect tab.is_visible("Cow 1 of 20") and tab.count(css(".report")) == 0
}

test "a yes to giving up doesn't lose a check that another tab has finished since" {
  set_time_limit(2m)
  first = open_page(at: "Herd check")
  first.click("Start a check")
  first.click("Give up")
  call_at_once(open_page(at: "Herd check"), example_calls())
  first.click("Give it up")
  expect figures_shown(first) == ["4 of 5", "2 of 4", "2 of 15"]
}

test "a check doesn't use up the drill's first three cows" {
  set_time_limit(2m)
  tab = open_page(at: "Herd check")
  play_a_check(tab, example_calls())
  Chance.dice = dice_for(:sore(:left_hind), is_test: true)
  tab.click("Drill")
  expect tab.is_visible("Send in the first cow")
  for signs_shown in [4, 4, 4, 1] {
    call_cows(tab, [:sore(:left_hind)])
    expect tab.count(css(".findings dt")) == signs_shown
  }
}

// The cow, the answers and the verdict are in view together, in the drill, a check and the study
// pen.
import test_tabs { css, wait }
import ../chance { Chance, LoadedDice }
import ../helpers/browser { open_page, resize }
import ../helpers/examples { example_check_after, largest, largest_lame_cow }
import ../helpers/geometry { expect_buttons_by_their_legs, zoom }
import ../helpers/in_view {
  expect_in_view, expect_ready_to_call, expect_three_strides_in_full_view, expect_uncovered,
  expect_verdict_with_replay,
}
import ../helpers/windows {
  endless_phone, everyday_windows, middling_edges, middling_windows, sideways_phones, small_phone,
}
import ../rules/deal
import ../rules/herd { HerdCow }
import ../rules/legs { Heading }
import ../rules/skills { Skills }

with test_tabs, Chance = LoadedDice {}

test "on a small phone, the cow and every answer are in view together, and nothing is too wide" {
  tab = open_page(window: small_phone)
  tab.click("Send in the first cow")
  wait(2s)
  expect_ready_to_call(tab, small_phone, "Pause")
  tab.click("Sound")
  for place in ["Drill", "Herd check", "Study pen", "Your record"] {
    tab.click(place)
    expect not tab.overflows_horizontally(css("html"))
  }

  last_column = tab.bounding_box(css(".calls th:last-child"))
  expect last_column.x + last_column.width <= F64(small_phone.0)
}

test "on a small phone, every screen can be reached, and the largest cow is seen with her answers" {
  set_time_limit(1m)
  tab = open_page(at: "Herd check", record: example_check_after(0), window: small_phone)
  expect_in_view(tab, small_phone, css("[role=tab]"), count: 4)
  tab.click("Send her in")
  expect_three_strides_in_full_view(tab)
  expect_ready_to_call(tab, small_phone, css("hgroup"))
}

test "in an everyday window, he can watch her, call her and see the verdict without scrolling" {
  set_time_limit(3m)
  window = each(everyday_windows)
  Chance.dice = largest_lame_cow()
  tab = open_page(window: window, has_touch: each(false, true))
  tab.click("Send in the first cow")
  wait(1300ms)
  expect_ready_to_call(tab, window, "Pause")
  tab.click("Left hind")
  expect_verdict_with_replay(tab, window)

  // The lowest answer is the likeliest to have been scrolled to.
  tab.press("n")
  wait(1300ms)
  tab.click("Sound")
  expect_verdict_with_replay(tab, window)
  for button in ["Herd check", "Start a check", "Send her in"] { tab.click(button) }
  expect_ready_to_call(tab, window, css("hgroup"))
}

test "on any sideways phone, he can watch her, call her and see the verdict without scrolling" {
  set_time_limit(3m)
  window = each(sideways_phones)
  Chance.dice = largest_lame_cow(heading: Heading.all[window.0 % 2])
  tab = open_page(window: window, has_touch: true)
  tab.tap("Send in the first cow")
  expect_three_strides_in_full_view(tab)
  expect_ready_to_call(tab, window, "Pause")
  tab.tap("Left hind")
  expect_verdict_with_replay(tab, window)

  // He reads down to the chart before he goes on.
  tab.hover("Moment in her walk")
  tab.tap("Next cow")
  expect_ready_to_call(tab, window, "Pause")
  wait(12s)
  expect_ready_to_call(tab, window, "Walk her back")

  // Coming back from another screen leaves the page's header in view too.
  tab.tap("Your record")
  tab.tap("Drill")
  tab.scroll_by(css("h1"), 0.0, -500.0)
  expect_in_view(tab, window, css(".page > header"))
  expect_ready_to_call(tab, window, "Walk her back")
  tab.tap("Walk her back")
  expect_ready_to_call(tab, window, "Pause")
  expect_in_view(tab, window, css(".practice"))
  tab.tap("Sound")
  expect_verdict_with_replay(tab, window)

  // A call by key brings them both back, if he has scrolled away.
  tab.press("n")
  wait(2s)
  tab.hover(css(".reminders > :last-child"))
  tab.press("x")
  expect_verdict_with_replay(tab, window)
}

test "on any sideways phone, he can send in a herd's cows, watch and call them without scrolling" {
  set_time_limit(3m)
  window = each(sideways_phones)
  Chance.dice = largest_lame_cow(heading: Heading.all[window.0 % 2])
  tab = open_page(window: window, has_touch: true)
  dealt = deal.deal(Skills {}, 0, Chance.dice)
  Chance.herd =
    List.filled(20, HerdCow { look: largest, heading: dealt.heading, condition: dealt.condition })
  tab.press("n")
  in_the_drill = tab.bounding_box(css(".lane"))
  for button in ["Herd check", "Start a check"] { tab.tap(button) }
  expect_ready_to_call(tab, window, "Send her in")
  tab.tap("Send her in")
  expect_three_strides_in_full_view(tab)
  expect_ready_to_call(tab, window, css("hgroup"))
  expect zoom(tab.bounding_box(css(".lane"))) == zoom(in_the_drill)
  expect_buttons_by_their_legs(tab)

  // Coming back from another screen leaves the page's header in view too.
  for button in ["Your record", "Herd check"] { tab.tap(button) }
  tab.scroll_by(css("h1"), 0.0, -500.0)
  expect_in_view(tab, window, css(".page > header"))
  expect_ready_to_call(tab, window, css("hgroup"))
  tab.hover("Give up")
  tab.press("x")
  expect_ready_to_call(tab, window, "Send her in")
}

test "on any sideways phone, the study pen has her beside the choice of her sore leg" {
  set_time_limit(2m)
  window = each(sideways_phones)
  tab = open_page(window: window, has_touch: true)
  tab.tap("Study pen")
  expect_ready_to_call(tab, window, "Pause")
}

// The keys that bring the page to each point, the time to wait after each of them, and the parts
// that then have to be in view.
table Point         | keys: Str | time: Duration | parts: Str                            | count: Int {
  while_she_walks   | "n"       | 1300ms         | ".lane, .pad button, .play"           | 7
  once_she_has_gone | "n"       | 12s            | ".lane, .pad button, .gone-in button" | 7
  after_a_call      | "nx"      | 1300ms         | ".lane, #verdict"                     | 2
  in_a_check        | "nn"      | 1300ms         | ".lane, .pad button"                  | 6
}

test "any window from 640 to 960 wide has room for it all, and she's as large as on a phone" {
  set_time_limit(5m)
  point = each(Point.all)
  Chance.dice = largest_lame_cow()
  tab = open_page(window: endless_phone, has_touch: each(false, true))
  if point == :in_a_check { tab.click("Herd check") }
  for key in point.keys.chars {
    tab.press("{key}")
    wait(point.time)
  }

  on_a_phone = zoom(tab.bounding_box(css(".lane")))
  for window in middling_windows(42) {
    resize(tab, window)
    expect_in_view(tab, window, css(point.parts), count: point.count)
    expect_uncovered(tab, css(".pad button, #verdict"))
    expect zoom(tab.bounding_box(css(".lane"))) >= on_a_phone
  }
}

test "in any window from 640 to 960 wide, neither a call nor the next cow scrolls her away" {
  set_time_limit(10m)
  Chance.dice = largest_lame_cow()
  tab = open_page(has_touch: each(false, true))
  for window in middling_windows(140) {
    resize(tab, window)
    tab.press("n")
    wait(1300ms)
    expect_ready_to_call(tab, window, "Pause")
    tab.click("Left hind")
    expect_verdict_with_replay(tab, window)
  }
}

// style.css spells out the condition once for the sizes, and once for the layout.
test "a phone's sizes, and the layout of a middling window, begin and end at the same windows" {
  set_time_limit(1m)
  tab = open_page(at: "Study pen")
  for (inside, outside) in middling_edges {
    for window in [inside, outside] {
      resize(tab, window)
      (stage, panel) = (tab.bounding_box(css(".stage")), tab.bounding_box(css("aside")))

      // A wide window has its panel beside the lane too, but with a wider gap.
      is_middling = (panel.x - stage.x - stage.width).is_near(8.0, 0.5)
      has_a_phones_chart = tab.bounding_box(css(".left_hind svg")).height > 30.0
      expect is_middling == (window == inside) and has_a_phones_chart == (window == inside)
    }
  }
}

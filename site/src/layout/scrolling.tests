// Where the page doesn't fit its window, it scrolls to whatever he needs next.
import test_tabs { css, wait }
import ../chance { Chance, LoadedDice }
import ../helpers/browser { open_page }
import ../helpers/examples { example_check_after }
import ../helpers/in_view { expect_in_view, expect_uncovered }
import ../helpers/windows { cramped_windows, shorter_than_the_chart }

with test_tabs, Chance = LoadedDice {}

test "a window that was scrolled down to the chart goes back up for the next cow" {
  tab = open_page(window: shorter_than_the_chart)
  tab.click("Send in the first cow")
  wait(2s)
  tab.click("Sound")
  tab.hover("Moment in her walk")
  expect tab.bounding_box(css(".lane")).y < 0.0
  tab.press("n")
  expect tab.is_visible("Pass 1") and 0.0 <= tab.bounding_box(css(".lane")).y < 20.0
}

test "in any window, a call leaves its verdict in view, however it's made" {
  set_time_limit(2m)
  window = each(cramped_windows)
  tab = open_page(window: window)
  for way in ["key", "Left front", "Sound"] {
    tab.press("n")
    wait(2s)
    if way == "key" { tab.press("x") } else { tab.double_click(way) }
    expect_in_view(tab, window, css("#verdict"), slack: 1.0)
    expect_uncovered(tab, css("#verdict"), slack: 1.0)
  }
}

test "in any window, the lane doesn't hide a control that the keyboard has reached" {
  set_time_limit(2m)
  window = each(cramped_windows)
  tab = open_page(window: window)
  tab.click("Study pen")
  tab.focus("Arched back")
  for _ in 0..8 {
    tab.press("shift+tab")
    expect_in_view(tab, window, css(":focus"), slack: 1.0)
    expect_uncovered(tab, css(":focus"), slack: 1.0)
  }

  expect tab.is_focused("Left front")
}

test "in any window, the report opens at its top, fits its width, and brings a chosen cow into view" {
  set_time_limit(2m)
  window = each(cramped_windows)
  tab = open_page(at: "Herd check", record: example_check_after(19), window: window)
  tab.press("n")
  wait(2s)
  tab.hover("Give up")
  tab.press("w")
  expect_in_view(tab, window, css("#report, .figures"), count: 2)
  for cow in ["Cow 20", "See cow 3"] {
    tab.click(cow)
    expect_in_view(tab, window, css(".lane"))
    expect_in_view(tab, window, css("#chosen-cow"), slack: 1.0)
    expect_uncovered(tab, css("#chosen-cow"), slack: 1.0)
    expect not tab.overflows_horizontally(css("html, .report .panel, .report :has(> table)"))
  }
}

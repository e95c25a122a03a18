// A notice can be seen, and is in nobody's way.
import test_tabs { css, wait }
import ../chance { Chance, LoadedDice, dice_for }
import ../helpers/browser { open_page, save_text }
import ../helpers/examples { largest_lame_cow }
import ../helpers/in_view { expect_in_view, expect_ready_to_call, expect_verdict_with_replay }
import ../helpers/windows { cramped_windows, sideways_phones }
import ../rules/legs { Heading }
import ../rules/look { Look }

with test_tabs, Chance = LoadedDice {}

test "in any window, the notice of practice is in view, hides none of her and moves no answer" {
  set_time_limit(2m)
  window = each(cramped_windows)
  Chance.dice = dice_for(:sore(:left_front), look: Look { name: "Meg", coat: :jersey, size: 110 })
  tab = open_page(window: window)
  tab.press("n")
  wait(4s)
  buttons = tab.bounding_boxes(css(".pad button"))
  tab.press("p")
  expect_in_view(tab, window, css(".practice"))
  notice = tab.bounding_box(css(".practice"))
  expect not tab.bounding_boxes(css(".cow :is(.hoof, .limb, .prints)"))
    .any(it => it.overlaps(notice))
  expect tab.bounding_boxes(css(".pad button")) == buttons
}

test "on any sideways phone, the notice of a damaged record is in view and in nobody's way" {
  set_time_limit(2m)
  window = each(sideways_phones)
  Chance.dice = largest_lame_cow(heading: Heading.all[window.0 % 2])
  tab = open_page(window: window, has_touch: true)
  save_text(tab, "<html>")
  expect_in_view(tab, window, css(".unread"))
  tab.tap("Send in the first cow")
  wait(2s)
  expect_in_view(tab, window, css(".unread"))
  expect_ready_to_call(tab, window, "Pause")
  tab.tap("Sound")
  expect_verdict_with_replay(tab, window)
}

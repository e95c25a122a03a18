// The second half of a double click doesn't press whatever has taken an answer's place.
import test_tabs { BoundingBox, css, wait }
import ../chance { Chance, LoadedDice, dice_for }
import ../helpers/browser { open_page }
import ../helpers/examples { example_check_after, largest }
import ../helpers/in_view { expect_in_view }
import ../helpers/windows { cramped_windows, sideways_phones, tall_tablet }

with test_tabs, Chance = LoadedDice {}

test "a double click on an answer makes one call, and leaves it on the screen" {
  tab = open_page()
  tab.double_click("Send in the first cow")
  wait(2s)
  tab.double_click("Sound")
  tab.click("Next cow")
  expect tab.count(css(".recent li")) == 1
}

test "on any sideways phone, a double click on the lowest answer doesn't send in the next cow" {
  set_time_limit(2m)
  window = each(sideways_phones)
  tab = open_page(window: window, has_touch: true)
  Chance.dice = dice_for(:sound, look: largest)
  tab.press("n")
  wait(2s)
  lowest = tab.bounding_box("Sound")
  tab.click("Sound")
  expect not tab.bounding_box("Next cow").overlaps(lowest)
}

test "in any window, a double click on an answer sends in no cow and loses no report" {
  set_time_limit(2m)
  window = each(cramped_windows)
  tab = open_page(at: "Herd check", record: example_check_after(18), window: window)
  expect_in_view(tab, window, css("[role=tab]"), count: 4)
  tab.click("Send her in")
  wait(2s)
  tab.double_click("Left front")
  expect tab.is_visible("Cow 20 is waiting")
  expect_in_view(tab, window, "Send her in")
  tab.click("Send her in")
  wait(2s)
  tab.double_click("Sound")
  expect tab.count(css(".report")) == 1
}

test "the report outlasts a double click on an answer that lies where its own button will" {
  set_time_limit(1m)
  tab = open_page(at: "Herd check", record: example_check_after(19), window: tall_tablet)
  tab.press("n")
  wait(2s)
  answer = tab.bounding_box("Sound")
  tab.point_at("Sound", 720.0, 14.0)
  tab.double_click("Sound")
  pointer = BoundingBox { x: answer.x + 720.0, y: answer.y + 14.0, width: 1.0, height: 1.0 }
  expect tab.bounding_box("Start another check").overlaps(pointer)
}

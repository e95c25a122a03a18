// Tests in Chromium that a check and its report suit each window that the drill does.
import test_tabs { BoundingBox, BrowserTab, css, wait }
import ./chance { Chance, LoadedDice }
import ./helpers/browser { open_page }
import ./helpers/examples { advance_check, example_calls, first_check_after, start_next_check }
import ./layout { expect_in_view, expect_three_strides_in_full_view, windows }
import ./rules/legs { Answer }
import ./rules/progress { Progress }

with test_tabs, Chance = LoadedDice {}

fn example_after(called: Int) -> Progress { first_check_after(example_calls()[..called]) }

fn is_in_window(tab: BrowserTab, target: Str, width: Int, height: Int) -> Bool {
  tab.bounding_boxes(target).all(box => {
    0.0 <= box.x
      and box.x + box.width <= F64(width)
      and 0.0 <= box.y
      and box.y + box.height <= F64(height)
  })
}

test "on a small phone, every screen can be reached, and the largest cow is seen with her answers" {
  set_time_limit(1m)
  tab = open_page(at: "Herd check", record: example_after(0), window: (360, 660))
  expect tab.count(css("[role=tab]")) == 4 and is_in_window(tab, css("[role=tab]"), 360, 660)
  tab.click("Send her in")
  expect_three_strides_in_full_view(tab)
  expect is_in_window(tab, css(".lane, .pad button"), 360, 660)
}

test "in any window, a double click on an answer sends in no cow and loses no report" {
  set_time_limit(2m)
  (width, height) = each(windows)
  tab = open_page(at: "Herd check", record: example_after(18), window: (width, height))
  expect is_in_window(tab, css("[role=tab]"), width, height)
  tab.click("Send her in")
  wait(2s)
  tab.double_click("Left front")
  expect tab.is_visible("Cow 20 is waiting") and is_in_window(tab, "Send her in", width, height)
  tab.click("Send her in")
  wait(2s)
  tab.double_click("Sound")
  expect tab.count(css(".report")) == 1
}

test "in any window, the report opens at its top, fits its width, and brings a chosen cow into view" {
  set_time_limit(2m)
  (width, height) = each(windows)
  tab = open_page(at: "Herd check", record: example_after(19), window: (width, height))
  tab.press("n")
  wait(2s)
  tab.hover("Give up")
  tab.press("w")
  expect is_in_window(tab, css("#report, .figures"), width, height)
  for cow in ["Cow 20", "See cow 3"] {
    tab.click(cow)
    expect is_in_window(tab, css(".lane"), width, height)
    expect_in_view(tab, css("#chosen-cow"), height)
    expect not tab.overflows_horizontally(css("html, .report .panel, .report :has(> table)"))
  }
}

test "the report outlasts a double click on an answer that lies where its own button will" {
  set_time_limit(1m)
  tab = open_page(at: "Herd check", record: example_after(19), window: (860, 1300))
  tab.press("n")
  wait(2s)
  answer = tab.bounding_box("Sound")
  tab.point_at("Sound", 720.0, 14.0)
  tab.double_click("Sound")
  pointer = BoundingBox { x: answer.x + 720.0, y: answer.y + 14.0, width: 1.0, height: 1.0 }
  expect tab.bounding_box("Start another check").overlaps(pointer)
}

test "the longest trim list and the longest list of checks are whole, even in a small window" {
  set_time_limit(1m)
  (width, height) = each((640, 300), (320, 500))
  var progress = Progress {}
  for check in 0..11 {
    start_next_check(edit progress, "{check}")
    advance_check(
      edit progress,
      List.filled(20, if check % 2 == 0 { Answer.sore(:right_front) } else { :sound }),
    )
  }

  tab = open_page(at: "Herd check", record: progress, window: (width, height))
  expect tab.texts(css(".trim-list td button")) == List.filled_by(20, index => "Cow {index + 1}")
  expect not tab.overflows_horizontally(css("html, .trim-list td"))
  tab.click("Your record")
  expect tab.count(css(".past-checks tbody tr")) == 10
  expect not tab.overflows_horizontally(css("html, .past-checks :is(th, td)"))
}

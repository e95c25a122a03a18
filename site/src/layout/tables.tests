// No table cuts off a label or a figure.
import test_tabs { BrowserTab, css }
import ../helpers/browser { open_page, resize }
import ../helpers/examples { advance_check, herd_of, start_next_check }
import ../helpers/windows {
  smallest_sideways, table_heights, table_widths, table_windows, tiny_phone,
}
import ../rules/legs { Answer, answers }
import ../rules/progress { Call, Progress }
import ../rules/signs { Signs }

with test_tabs

fn with_every_count_at(count: Size) -> Progress {
  var progress = Progress {}
  for truth in answers {
    for called in answers { progress.tally[Call { truth, called }] = count }
  }

  progress
}

// No part of a table holds more than it has room for, and nothing round it scrolls sideways.
fn expect_whole_tables(tab: BrowserTab) {
  expect not tab.overflows_horizontally(css(":is(th, td), :is(th, td) *:not(.sr-only)"))
  expect not tab.overflows_horizontally(css("html, .panel, :has(> table)"))
}

test "the table of calls has every label and count whole, on a phone or a tablet" {
  set_time_limit(2m)
  tab = open_page(
    at: "Your record",
    record: with_every_count_at(9999),
    has_touch: each(true, false),
  )
  for window in table_windows {
    resize(tab, window)
    expect tab.texts(css(".calls tbody tr:has(span)"))
      == answers.map(truth => "{truth.label()} 9999 9999 9999 9999 9999")
    expect_whole_tables(tab)
  }
}

test "every table is whole in any window at least 360 wide, by touch or mouse" {
  set_time_limit(3m)

  // Both of the report's lists have the longest labels, and cows with two digits.
  var progress = with_every_count_at(9980)
  progress.start_check("first", herd_of(_ => :lame(:right_front, Signs { head_nod: 5 })))
  advance_check(
    edit progress,
    List.filled_by(20, index => [Answer.sound, :sore(:right_front)][index % 2]),
  )
  tab = open_page(
    at: each("Your record", "Herd check"),
    record: progress,
    has_touch: each(true, false),
  )
  expect tab.count(css("table")) == 2
  for width in table_widths {
    for height in table_heights {
      tab.resize(width, height)
      expect_whole_tables(tab)
    }
  }
}

test "the longest trim list and the longest list of checks are whole, even in a small window" {
  set_time_limit(1m)
  window = each(smallest_sideways, tiny_phone)
  var progress = Progress {}
  for check in 0..11 {
    start_next_check(edit progress, "{check}")
    advance_check(
      edit progress,
      List.filled(20, if check % 2 == 0 { Answer.sore(:right_front) } else { :sound }),
    )
  }

  tab = open_page(at: "Herd check", record: progress, window: window)
  expect tab.texts(css(".trim-list td button")) == List.filled_by(20, index => "Cow {index + 1}")
  expect not tab.overflows_horizontally(css("html, .trim-list td"))
  tab.click("Your record")
  expect tab.count(css(".past-checks tbody tr")) == 10
  expect not tab.overflows_horizontally(css("html, .past-checks :is(th, td)"))
}

// Tests in Chromium that no table cuts off a label or a figure.
import test_tabs { BrowserTab, css }
import ./helpers/browser { open_page }
import ./helpers/examples { advance_check, herd_of }
import ./rules/legs { Answer, answers }
import ./rules/progress { Call, Progress }
import ./rules/signs { Signs }

with test_tabs

fn with_every_count_at(count: Size) -> Progress {
  var progress = Progress {}
  for truth in answers {
    for called in answers { progress.tally[Call { truth, called }] = count }
  }

  progress
}

// No part of a table holds more than it has room for, and nothing round it scrolls sideways.
fn expect_whole_tables(tab: BrowserTab) {
  expect not tab.overflows_horizontally(css(":is(th, td), :is(th, td) *:not(.sr-only)"))
  expect not tab.overflows_horizontally(css("html, .panel, :has(> table)"))
}

test "the table of calls has every label and count whole, on a phone or a tablet" {
  set_time_limit(2m)
  tab = open_page(
    at: "Your record",
    record: with_every_count_at(9999),
    has_touch: each(true, false),
  )
  for (width, height) in [(390, 844), (360, 740), (820, 1180), (844, 390)] {
    tab.resize(width, height)
    expect tab.texts(css(".calls tbody tr:has(span)"))
      == answers.map(truth => "{truth.label()} 9999 9999 9999 9999 9999")
    expect_whole_tables(tab)
  }
}

// Every width that a phone might have, and each side of those at which the page's layout changes.
const widths: List<Int> = List.filled_by(16, index => 360 + 5 * index)
  + [480, 540, 639, 640, 641, 700, 756, 757, 768, 820, 960, 961, 1120, 1121, 1280, 1920]

test "every table is whole in any window at least 360 wide, by touch or mouse" {
  set_time_limit(3m)

  // Both of the report's lists have the longest labels, and cows with two digits.
  var progress = with_every_count_at(9980)
  progress.start_check("first", herd_of(_ => :lame(:right_front, Signs { head_nod: 5 })))
  advance_check(
    edit progress,
    List.filled_by(20, index => [Answer.sound, :sore(:right_front)][index % 2]),
  )
  tab = open_page(
    at: each("Your record", "Herd check"),
    record: progress,
    has_touch: each(true, false),
  )
  expect tab.count(css("table")) == 2
  for width in widths {
    for height in [400, 1000] {
      tab.resize(width, height)
      expect_whole_tables(tab)
    }
  }
}

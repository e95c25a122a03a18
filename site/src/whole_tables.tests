// Tests in Chromium that no table cuts off a label or a figure.
import json
import test_tabs { BrowserTab, css, open_blank_tab }
import ./rules/legs { answers }
import ./rules/progress { Call, Progress }

with test_tabs

fn with_every_count_at(count: Size) -> Progress {
  var progress = Progress {}
  for truth in answers {
    for called in answers { progress.tally[Call { truth, called }] = count }
  }

  progress
}

fn open_saved(progress: Progress, has_touch: Bool) -> BrowserTab {
  tab = open_blank_tab()
  if has_touch { tab.add_touch_screen() }
  tab.store(:local, "progress", json.encode(progress))
  tab.visit("/")
  tab
}

// No part of a table holds more than it has room for, and nothing round it scrolls sideways.
fn expect_whole_tables(tab: BrowserTab) {
  expect not tab.overflows_horizontally(css(":is(th, td), :is(th, td) *:not(.sr-only)"))
  expect not tab.overflows_horizontally(css(":has(table)"))
}

test "the table of calls has every label and count whole, on a phone or a tablet" {
  set_time_limit(2m)
  tab = open_saved(with_every_count_at(9999), each(true, false))
  tab.click("Your record")
  for (width, height) in [(390, 844), (360, 740), (820, 1180), (844, 390)] {
    tab.resize(width, height)
    expect tab.texts(css(".calls tbody tr:has(span)"))
      == answers.map(truth => "{truth.label()} 9999 9999 9999 9999 9999")
    expect_whole_tables(tab)
  }
}

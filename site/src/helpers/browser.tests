// Opens the page, and reads and writes the record that its browser has saved.
import json
import test_tabs { BrowserTab, open_blank_tab }
import ../rules/progress { Progress }
import ./windows { Viewport }

// Every page test starts here.
//
// `at` is a screen to go to. What's saved when the page loads is `record`, or `saved_text` if it
// has to be spelled out. A walk is quick to test at ten frames a second, but the onlooker needs
// `onlooker_rate`. Tabs share a record unless they name different browsers.
pub fn open_page(
  at: Str? = none,
  record: Progress? = none,
  saved_text: Str? = none,
  window: Viewport? = none,
  has_touch: Bool = false,
  frame_rate: Int = 10,
  browser: Str = "tab",
  language: Str? = none,
  time_zone: Str? = none,
  prefers_less_motion: Bool = false,
) -> BrowserTab {
  tab = open_blank_tab(browser: browser)
  if record is some(progress) { save(tab, progress) }
  if saved_text is some(text) { save_text(tab, text) }
  if has_touch { tab.add_touch_screen() }
  if window is some(size) { resize(tab, size) }
  if language is some(tag) { tab.set_language(tag) }
  if time_zone is some(zone) { tab.set_time_zone(zone) }
  if prefers_less_motion { tab.set_reduced_motion(true) }
  tab.visit("/")
  tab.set_frame_rate(frame_rate)
  if at is some(place) { tab.click(place) }
  tab
}

pub fn resize(tab: BrowserTab, window: Viewport) { tab.resize(window.0, window.1) }

// With nothing saved, it's a newcomer's.
pub fn saved(tab: BrowserTab) -> Progress {
  json.decode<Progress>(tab.stored(:local, "progress") else "\{}")
}

// An open page takes this for another tab's save. If it isn't heard, the page misses the news, as a
// frozen tab would.
pub fn save(tab: BrowserTab, progress: Progress, is_heard: Bool = true) {
  tab.store(:local, "progress", json.encode(progress), is_heard: is_heard)
}

pub fn save_text(tab: BrowserTab, text: Str) { tab.store(:local, "progress", text) }

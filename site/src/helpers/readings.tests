// What the page says and shows. A reading that only one file's tests need stays in that file.
import test_tabs { BrowserTab, css }
import ./sight { read }

pub fn verdict_shown(tab: BrowserTab) -> Text { tab.texts(css("#verdict h2")).join("") }
pub fn findings_shown(tab: BrowserTab) -> List<Text> { tab.texts(css(".findings dt")) }
pub fn coaching_shown(tab: BrowserTab) -> Text { tab.texts(css(".coaching")).join("") }

// On Your record: the cows called, those called correctly, and those on the first pass.
pub fn totals_shown(tab: BrowserTab) -> List<Text> { tab.texts(css(".totals dd")) }

// On a report: the lame cows caught, those on the correct leg, and the false alarms.
pub fn figures_shown(tab: BrowserTab) -> List<Text> { tab.texts(css(".figures dt + dd")) }

// The lines of the two icons.
pub const tick_icon = "M20 6 9 17l-5-5"
pub const cross_icon = "M18 6 6 18M6 6l12 12"

// The shapes that her gait moves.
const moving_parts = ".prints, .limb, .hoof, .body, .head, .muscle, .crease, #hide > *"

// How this element and all that it holds are dressed and placed, even if they're behind a barn.
pub fn describe(tab: BrowserTab, selector: Str, ignores_her_walk: Bool = false) -> List<Text> {
  is_moving = ignores_her_walk and tab.count(css("{selector}:is({moving_parts})")) > 0
  attributes: List<Text> = if is_moving {
    ["class", "style"]
  } else {
    ["class", "style", "transform", "d"]
  }

  var lines: List<Text> = ["{selector}: {attributes.map(name => read(tab, selector, name))}"]
  for child in 1..=tab.count(css("{selector} > *")) {
    inner = "{selector} > :nth-child({child})"
    lines.append(describe(tab, inner, ignores_her_walk: ignores_her_walk))
  }

  lines
}

// Two descriptions have the same lines, and too many to be of a page that wasn't drawn.
pub fn expect_alike(lame: [Text], sound: [Text], more_lines_than: Int = 200) {
  expect sound.size > more_lines_than and lame.size == sound.size
  for i, line in sound { expect lame[i] == line }
}

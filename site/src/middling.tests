// Tests in Chromium of windows from 640 to 960 wide, such as a small tablet's or half a laptop's.
import test_tabs { BrowserTab, css, wait }
import ./chance { Chance, LoadedDice, dice_for }
import ./helpers/browser { open_page }
import ./layout { zoom }
import ./rules/look { Look }

with test_tabs, Chance = LoadedDice {}

// She has the longest name and breed, and calling her left hind gets the longest verdict.
const largest = Look { name: "Buttercup", coat: :belted, size: 110 }

// Each of these selects the lane, and what has to be seen with it.
const while_she_walks = (".lane, .pad button, .play", 7)
const once_she_has_gone_in = (".lane, .pad button, .gone-in button", 7)
const after_a_call = (".lane, #verdict", 2)
const in_a_check = (".lane, .pad button", 6)

fn expect_together(tab: BrowserTab, parts: (Str, Int), width: Int, height: Int) {
  boxes = tab.bounding_boxes(css(parts.0))
  expect boxes.size == parts.1
  for box in boxes {
    expect 0.0 <= box.x and box.x + box.width <= F64(width)
    expect 0.0 <= box.y and box.y + box.height <= F64(height)
  }

  // A lane that stays put as the rest scrolls could cover what's under it.
  stage = tab.bounding_box(css(".stage"))
  expect not tab.bounding_boxes(css(".pad button, #verdict")).any(box => box.overlaps(stage))
}

test "in a middling window, he can watch her, call her and see the verdict without scrolling" {
  set_time_limit(3m)
  (width, height) = each(
    (640, 501),
    (640, 700),
    (683, 640),
    (768, 700),
    (853, 533),
    (960, 528),
    (960, 600),
    (960, 760),
    (960, 820),
    (844, 330),
    (390, 844),
    (768, 1024),
    (1280, 800),
  )
  Chance.dice = dice_for(:sore(:right_front), look: largest)
  tab = open_page(has_touch: each(false, true))
  tab.resize(width, height)
  tab.click("Send in the first cow")
  wait(1300ms)
  expect_together(tab, while_she_walks, width, height)
  tab.click("Left hind")
  expect_together(tab, after_a_call, width, height)
  for button in ["Herd check", "Start a check", "Send her in"] { tab.click(button) }
  expect_together(tab, in_a_check, width, height)
}

// Windows from all over the range, with its edges. Each width has heights that the others skip.
fn windows_every(step: Int) -> List<(Int, Int)> {
  var windows = List<(Int, Int)>()
  for index, width in [640, 641, 700, 768, 830, 900, 960] {
    // The second is the shortest that has one column.
    windows.extend([(width, 300), (width, max(width, 840))])
    for height in 301 + index * step / 7..1100 by step { windows.push((width, height)) }
  }

  windows
}

test "any window from 640 to 960 wide has room for it all, and she's as large as on a phone" {
  set_time_limit(5m)
  (keys, time, parts) = each(
    ("n", 1300ms, while_she_walks),
    ("n", 12s, once_she_has_gone_in),
    ("nx", 1300ms, after_a_call),
    ("nn", 1300ms, in_a_check),
  )
  Chance.dice = dice_for(:sore(:right_front), look: largest)
  tab = open_page(has_touch: each(false, true))

  // Nothing scrolls in so tall a window, so the page's header is in view in all the rest.
  tab.resize(360, 3000)
  if parts == in_a_check { tab.click("Herd check") }
  for key in keys.chars {
    tab.press("{key}")
    wait(time)
  }

  on_a_phone = zoom(tab.bounding_box(css(".lane")))
  for (width, height) in windows_every(42) {
    tab.resize(width, height)
    expect_together(tab, parts, width, height)
    expect zoom(tab.bounding_box(css(".lane"))) >= on_a_phone
  }
}

test "in any window from 640 to 960 wide, neither a call nor the next cow scrolls her away" {
  set_time_limit(10m)
  Chance.dice = dice_for(:sore(:right_front), look: largest)
  tab = open_page(has_touch: each(false, true))
  for (width, height) in windows_every(140) {
    tab.resize(width, height)
    tab.press("n")
    wait(1300ms)
    expect_together(tab, while_she_walks, width, height)
    tab.click("Left hind")
    expect_together(tab, after_a_call, width, height)
  }
}

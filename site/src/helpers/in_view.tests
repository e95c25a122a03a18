// Whether something can be seen without scrolling. These move a test to Chromium.
import test_tabs { BoundingBox, BrowserTab, css, wait }
import ./windows { Viewport }

// The target has this many matches, and each is wholly in the window. A browser scrolls by whole
// pixels, so what it has scrolled to may be given a `slack` for the part of one that's left over.
pub fn expect_in_view(
  tab: BrowserTab,
  window: Viewport,
  target: Str,
  count: Int = 1,
  slack: F64 = 0.0,
) {
  boxes = tab.bounding_boxes(target).map(box => trimmed(box, slack))
  expect boxes.size == count
  for box in boxes {
    expect 0.0 <= box.x and box.x + box.width <= F64(window.0)
    expect 0.0 <= box.y and box.y + box.height <= F64(window.1)
  }
}

// A lane that stays put as the rest scrolls could cover something that's in the window.
pub fn expect_uncovered(tab: BrowserTab, target: Str, slack: F64 = 0.0) {
  stage = tab.bounding_box(css(".stage"))
  expect not tab.bounding_boxes(target).any(box => trimmed(box, slack).overlaps(stage))
}

fn trimmed(box: BoundingBox, slack: F64) -> BoundingBox {
  BoundingBox { ..box, y: box.y + slack, height: box.height - 2.0 * slack }
}

// The lane, this control and the five answers are in view together, and a finger can press each
// answer.
pub fn expect_ready_to_call(tab: BrowserTab, window: Viewport, control: Str) {
  expect_in_view(tab, window, css(".lane, .pad button"), count: 6)
  expect_in_view(tab, window, control)
  expect_uncovered(tab, css(".pad button"))
  expect tab.bounding_boxes(css(".pad button")).all(box => min(box.width, box.height) >= 44.0)
  expect not tab.overflows_horizontally(css("html, .pad button"))
}

pub fn expect_verdict_with_replay(tab: BrowserTab, window: Viewport) {
  expect_in_view(tab, window, css(".lane, #verdict"), count: 2)
  expect_uncovered(tab, css(".pad button, #verdict"))
}

// She has to have just been sent in.
pub fn expect_three_strides_in_full_view(tab: BrowserTab) {
  wait(3s)
  for _ in 0..=6 {
    (lane, walls) = (tab.bounding_box(css(".lane")), tab.bounding_boxes(css(".wall")))
    for part in tab.bounding_boxes(css(".cow :is(.hoof, .body, .head)")) {
      expect lane.x <= part.x and part.x + part.width <= lane.x + lane.width
      expect lane.y <= part.y and part.y + part.height <= lane.y + lane.height
      expect not walls.any(wall => wall.overlaps(part))
    }

    wait(750ms)
  }
}

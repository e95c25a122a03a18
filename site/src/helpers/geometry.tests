// Where things are painted, in the window's pixels. These move a test to Chromium.
import test_tabs { BoundingBox, BrowserTab, css }
import ./sight { Spot }

pub fn middle(box: BoundingBox) -> Spot {
  Spot { x: box.x + box.width / 2.0, y: box.y + box.height / 2.0 }
}

pub fn middle_of(tab: BrowserTab, target: Str) -> Spot { middle(tab.bounding_box(target)) }

// The picture is 560 by 256 about the point (0, -84), and is cropped to fill the lane.
pub fn zoom(lane: BoundingBox) -> F64 { max(lane.width / 560.0, lane.height / 256.0) }

pub fn on_screen(drawn: Spot, lane: BoundingBox) -> Spot {
  center = middle(lane)
  Spot { x: center.x + drawn.x * zoom(lane), y: center.y + (drawn.y + 84.0) * zoom(lane) }
}

pub const leg_labels = ["Left front", "Right front", "Left hind", "Right hind"]

// The leg at this spot, of a cow who's seen from above. Her left is a quarter turn anticlockwise
// from the way that she faces.
pub fn leg_nearest(spot: Spot, muzzle: Spot, tail: Spot) -> Text {
  (ahead_x, ahead_y) = (muzzle.x - tail.x, muzzle.y - tail.y)
  side = if (spot.x - tail.x) * ahead_y - (spot.y - tail.y) * ahead_x > 0.0 {
    "Left"
  } else {
    "Right"
  }

  "{side} {if spot.distance(muzzle) < spot.distance(tail) { "front" } else { "hind" }}"
}

pub fn expect_buttons_by_their_legs(tab: BrowserTab) {
  (muzzle, tail) = (middle_of(tab, css(".pad .muzzle")), middle_of(tab, css(".pad .tail")))
  for leg in leg_labels {
    expect leg_nearest(middle_of(tab, leg), muzzle, tail) == leg and tab.has_text(leg, leg)
  }
}

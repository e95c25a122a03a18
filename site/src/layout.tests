// Tests in Chromium of where things really are on the screen, which a style sheet could change.
import test_tabs { BoundingBox, BrowserTab, css, wait }
import ./chance { Chance, LoadedDice, dice_for }
import ./helpers/browser { open_page }
import ./helpers/sight { Spot, survey }
import ./rules/legs { Heading }
import ./rules/look { Look }

with test_tabs, Chance = LoadedDice {}

const labels = ["Left front", "Right front", "Left hind", "Right hind"]

pub fn middle(box: BoundingBox) -> Spot {
  Spot { x: box.x + box.width / 2.0, y: box.y + box.height / 2.0 }
}

fn middle_of(tab: BrowserTab, target: Str) -> Spot { middle(tab.bounding_box(target)) }

// The leg at this spot, of a cow who's seen from above. Her left is a quarter turn anticlockwise
// from the way that she faces.
fn leg_at(spot: Spot, muzzle: Spot, tail: Spot) -> Text {
  (ahead_x, ahead_y) = (muzzle.x - tail.x, muzzle.y - tail.y)
  side = if (spot.x - tail.x) * ahead_y - (spot.y - tail.y) * ahead_x > 0.0 {
    "Left"
  } else {
    "Right"
  }

  "{side} {if spot.distance(muzzle) < spot.distance(tail) { "front" } else { "hind" }}"
}

pub fn expect_buttons_by_their_legs(tab: BrowserTab) {
  (muzzle, tail) = (middle_of(tab, css(".pad .muzzle")), middle_of(tab, css(".pad .tail")))
  for leg in labels {
    expect leg_at(middle_of(tab, leg), muzzle, tail) == leg and tab.has_text(leg, leg)
  }
}

test "each button of the pad is by its own leg of the cow who's seen from above" {
  set_time_limit(2m)
  (width, height, language) = each(
    (1280, 800, "en"),
    (360, 800, "en"),
    (1280, 800, "ar"),
    (640, 360, "en"),
    (932, 430, "ar"),
    (960, 300, "en"),
  )
  tab = open_page(window: (width, height), language: language)
  tab.click("Send in the first cow")
  wait(2s)
  expect_buttons_by_their_legs(tab)
  tab.click("Left hind")
  expect_buttons_by_their_legs(tab)
  tab.click("Study pen")
  expect_buttons_by_their_legs(tab)
}

test "the map of mix-ups has her feet where the pad has them" {
  set_time_limit(1m)
  tab = open_page()
  tab.click("Send in the first cow")
  wait(2s)
  tab.click("Sound")
  tab.click("Your record")
  map = tab.bounding_box(css(".confusions svg[role=img]"))
  (top, bottom) = (Spot { ..middle(map), y: map.y }, Spot { ..middle(map), y: map.y + map.height })
  for leg in labels {
    expect leg_at(middle_of(tab, css("svg text", text: leg)), top, bottom) == leg
  }
}

// The picture is 560 by 256 about the point (0, -84), and is cropped to fill the lane.
pub fn zoom(lane: BoundingBox) -> F64 { max(lane.width / 560.0, lane.height / 256.0) }

pub fn on_screen(drawn: Spot, lane: BoundingBox) -> Spot {
  center = middle(lane)
  Spot { x: center.x + drawn.x * zoom(lane), y: center.y + (drawn.y + 84.0) * zoom(lane) }
}

// The onlooker reads the drawing's figures, so this checks that the browser paints her by them.
fn expect_painted_as_drawn(tab: BrowserTab) {
  lane = tab.bounding_box(css(".lane"))
  shapes = survey(tab, ["hoof", "limb", "body", "head"])
  expect shapes.size == 10
  for shape in shapes {
    drawn = match shape.kind {
      "hoof" => shape.spot(tab, x: -7.0, y: -4.0)
      "head" => shape.spot(tab, x: 10.0, y: 18.0)
      else => middle_of_outline(shape.outline(tab))
    }

    painted = middle_of(tab, css(shape.selector))
    expect painted.distance(on_screen(drawn, lane)) < 3.0 * zoom(lane)
  }
}

fn middle_of_outline(outline: [Spot]) -> Spot {
  (xs, ys) = (outline.map(spot => spot.x).sorted(), outline.map(spot => spot.y).sorted())
  Spot { x: (xs[0] + xs[xs.size - 1]) / 2.0, y: (ys[0] + ys[ys.size - 1]) / 2.0 }
}

test "she's painted as she's drawn, in the drill and in its replay" {
  set_time_limit(3m)
  heading = each(Heading.all)
  Chance.dice = dice_for(:sore(:left_hind), heading: heading)
  tab = open_page()
  tab.click("Send in the first cow")
  wait(3s)
  expect_painted_as_drawn(tab)
  tab.click("Sound")
  expect_painted_as_drawn(tab)
}

test "a cow of any size is in full view for three strides, even on a phone" {
  set_time_limit(2m)
  look = Look { name: "Meg", coat: :jersey, size: each(88, 110) }
  Chance.dice = dice_for(:sore(:left_front), heading: each(Heading.all), look: look)
  tab = open_page(window: (360, 660))
  tab.click("Send in the first cow")
  expect_three_strides_in_full_view(tab)
}

// She has to have just been sent in.
pub fn expect_three_strides_in_full_view(tab: BrowserTab) {
  wait(3s)
  for _ in 0..=6 {
    (lane, walls) = (tab.bounding_box(css(".lane")), tab.bounding_boxes(css(".wall")))
    for part in tab.bounding_boxes(css(".cow :is(.hoof, .body, .head)")) {
      expect lane.x <= part.x and part.x + part.width <= lane.x + lane.width
      expect lane.y <= part.y and part.y + part.height <= lane.y + lane.height
      expect not walls.any(wall => wall.overlaps(part))
    }

    wait(750ms)
  }
}

// Short, narrow and upright windows. In the last three, the lane stays put as the rest scrolls.
pub const windows: List<(Int, Int)> = [
  (1280, 600), (740, 360), (640, 300), (960, 300), (960, 360), (640, 700), (700, 760), (320, 500),
  (375, 553), (360, 660), (640, 840), (840, 840),
]

// A browser scrolls by whole pixels, so this allows for the part of one that's left over.
pub fn expect_in_view(tab: BrowserTab, target: Str, height: Int) {
  whole = tab.bounding_box(target)
  box = BoundingBox { ..whole, y: whole.y + 1.0, height: whole.height - 2.0 }
  expect 0.0 <= box.y and box.y + box.height <= F64(height)
  expect not box.overlaps(tab.bounding_box(css(".stage")))
}

test "in any window, a call leaves its verdict in view, however it's made" {
  set_time_limit(2m)
  (width, height) = each(windows)
  tab = open_page(window: (width, height))
  for way in ["key", "Left front", "Sound"] {
    tab.press("n")
    wait(2s)
    if way == "key" { tab.press("x") } else { tab.double_click(way) }
    expect_in_view(tab, css("#verdict"), height)
  }
}

test "in any window, the lane doesn't hide a control that the keyboard has reached" {
  set_time_limit(2m)
  (width, height) = each(windows)
  tab = open_page(window: (width, height))
  tab.click("Study pen")
  tab.focus("Arched back")
  for _ in 0..8 {
    tab.press("shift+tab")
    expect_in_view(tab, css(":focus"), height)
  }

  expect tab.is_focused("Left front")
}

test "in any window, the notice of practice is in view, hides none of her and moves no answer" {
  set_time_limit(2m)
  (width, height) = each(windows)
  Chance.dice = dice_for(:sore(:left_front), look: Look { name: "Meg", coat: :jersey, size: 110 })
  tab = open_page(window: (width, height))
  tab.press("n")
  wait(4s)
  buttons = tab.bounding_boxes(css(".pad button"))
  tab.press("p")
  notice = tab.bounding_box(css(".practice"))
  expect 0.0 <= notice.y and notice.y + notice.height <= F64(height)
  expect not tab.bounding_boxes(css(".cow :is(.hoof, .limb, .prints)"))
    .any(it => it.overlaps(notice))
  expect tab.bounding_boxes(css(".pad button")) == buttons
}

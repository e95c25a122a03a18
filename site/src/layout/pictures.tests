// The style sheets leave the cow, the pad and the map of mix-ups as they're drawn, and large
// enough.
import test_tabs { BrowserTab, css, wait }
import ../chance { Chance, LoadedDice, dice_for }
import ../helpers/browser { open_page }
import ../helpers/geometry {
  expect_buttons_by_their_legs, leg_labels, leg_nearest, middle, middle_of, on_screen, zoom,
}
import ../helpers/in_view { expect_three_strides_in_full_view }
import ../helpers/sight { Spot, survey }
import ../helpers/windows { pad_windows, sideways_phones, small_phone }
import ../rules/legs { Heading }
import ../rules/look { Look }

with test_tabs, Chance = LoadedDice {}

test "each button of the pad is by its own leg of the cow who's seen from above" {
  set_time_limit(2m)
  (window, language) = each(pad_windows)
  tab = open_page(window: window, language: language)
  tab.click("Send in the first cow")
  wait(2s)
  expect_buttons_by_their_legs(tab)
  tab.click("Left hind")
  expect_buttons_by_their_legs(tab)
  tab.click("Study pen")
  expect_buttons_by_their_legs(tab)
}

test "the map of mix-ups has her feet where the pad has them" {
  set_time_limit(1m)
  tab = open_page()
  tab.click("Send in the first cow")
  wait(2s)
  tab.click("Sound")
  tab.click("Your record")
  map = tab.bounding_box(css(".confusions svg[role=img]"))
  (top, bottom) = (Spot { ..middle(map), y: map.y }, Spot { ..middle(map), y: map.y + map.height })
  for leg in leg_labels {
    expect leg_nearest(middle_of(tab, css("svg text", text: leg)), top, bottom) == leg
  }
}

// The onlooker reads the drawing's figures, so this checks that the browser paints her by them.
fn expect_painted_as_drawn(tab: BrowserTab) {
  lane = tab.bounding_box(css(".lane"))
  shapes = survey(tab, ["hoof", "limb", "body", "head"])
  expect shapes.size == 10
  for shape in shapes {
    drawn = match shape.kind {
      "hoof" => shape.spot(tab, x: -7.0, y: -4.0)
      "head" => shape.spot(tab, x: 10.0, y: 18.0)
      else => middle_of_outline(shape.outline(tab))
    }

    painted = middle_of(tab, css(shape.selector))
    expect painted.distance(on_screen(drawn, lane)) < 3.0 * zoom(lane)
  }
}

fn middle_of_outline(outline: [Spot]) -> Spot {
  (xs, ys) = (outline.map(spot => spot.x).sorted(), outline.map(spot => spot.y).sorted())
  Spot { x: (xs[0] + xs[xs.size - 1]) / 2.0, y: (ys[0] + ys[ys.size - 1]) / 2.0 }
}

test "she's painted as she's drawn, in the drill and in its replay" {
  set_time_limit(3m)
  heading = each(Heading.all)
  Chance.dice = dice_for(:sore(:left_hind), heading: heading)
  tab = open_page()
  tab.click("Send in the first cow")
  wait(3s)
  expect_painted_as_drawn(tab)
  tab.click("Sound")
  expect_painted_as_drawn(tab)
}

test "a cow of any size is in full view for three strides, even on a phone" {
  set_time_limit(2m)
  look = Look { name: "Meg", coat: :jersey, size: each(88, 110) }
  Chance.dice = dice_for(:sore(:left_front), heading: each(Heading.all), look: look)
  tab = open_page(window: small_phone)
  tab.click("Send in the first cow")
  expect_three_strides_in_full_view(tab)
}

fn zoom_in_the_drill(tab: BrowserTab) -> F64 {
  tab.press("n")
  lane = tab.bounding_box(css(".lane"))

  // A tab that's left open goes on drawing, which slows all the others.
  tab.close()
  zoom(lane)
}

test "on any sideways phone, she's at least as large as on a small upright one" {
  set_time_limit(2m)
  upright = zoom_in_the_drill(open_page(window: small_phone))
  for window in sideways_phones {
    expect zoom_in_the_drill(open_page(window: window)) >= upright
  }
}

// Takes the screenshots for test/colors.py, since a page test can't read a drawing's pixels.
import test_tabs { BrowserTab, css, wait }
import ../chance { Chance, LoadedDice, dice_for }
import ../rules/legs { Answer, Heading, Leg }
import ../rules/look { Coat, Look }
import ./browser { open_page }
import ./geometry { middle, on_screen }
import ./sight { Spot, survey }

with test_tabs, Chance = LoadedDice {}

// Saves a picture of a cow with this coat before she's called, and one after. Her near hind is
// sore. It returns where her parts are in both, as in "@ jersey hoof 120 240;".
pub fn take_portraits(coat: Coat) -> Text {
  heading = Heading.all[Int(coat) % 2]
  sore = legs.leg_at(heading.near_side(), :hind)
  Chance.dice = dice_for(:sore(sore), heading: heading, look: Look { name: "Meg", coat })
  tab = open_page(window: (700, 900))
  tab.set_dark_mode(Int(coat) >= 3)
  tab.press("n")

  // She's clear of both barns, and no leg hides another.
  wait(5200ms)
  tab.press("p")
  parts = places(tab)
  tab.screenshot("{coat.name}-uncalled")
  tab.press("x")
  expect places(tab) == parts
  tab.screenshot("{coat.name}-called")
  parts.map(((kind, spot)) => "@ {coat.name} {kind} {spot.x.round()} {spot.y.round()};").join("")
}

// A spot inside each part of her, from the first that's painted to the last.
fn places(tab: BrowserTab) -> List<(Text, Spot)> {
  lane = tab.bounding_box(css(".lane"))
  shapes = survey(tab, ["hoof", "limb", "body", "head"])
  var found = List<(Text, Spot)>()
  for i, shape in shapes {
    drawn = match shape.kind {
      "hoof" => shape.spot(tab, x: -7.0, y: -4.0)
      "head" => shape.spot(tab, x: 10.0, y: 25.0)
      "body" => shape.spot(tab, y: -150.0)
      else => shin(shape.outline(tab), shapes[i + 1].spot(tab))
    }

    found.push((shape.kind, on_screen(drawn, lane)))
  }

  // The last print of each foot that's still in the picture is the furthest from her legs.
  for trail in [".far .front", ".far .hind", ".near .front", ".near .hind"] {
    prints = tab.bounding_boxes(css("{trail}.prints ellipse")).map(box => middle(box))
    last = prints.last_where(spot => lane.x + 5.0 < spot.x < lane.x + lane.width - 5.0)
    found.push(("print", last else panic("{trail} has left no print")))
  }

  found
}

fn shin(limb: [Spot], toe: Spot) -> Spot {
  edge = limb.filter(spot => 24.0 < spot.distance(toe) < 44.0)
  count = F64(edge.size)
  Spot { x: edge.sum(spot => spot.x) / count, y: edge.sum(spot => spot.y) / count }
}

// Saves a picture of the chart for a cow with every sign, or a sound one. It returns a spot in each
// leg's bars, and one on the bare panel, as in "@ chart-sound-dark left_hind 120 240;".
pub fn take_chart(answer: Answer, is_dark: Bool) -> Text {
  Chance.dice = dice_for(answer)
  tab = open_page(window: (1000, 900))
  tab.set_dark_mode(is_dark)
  tab.press("n")

  // One foot is in the air, and its bars are paler.
  wait(2s)
  tab.press("p")
  tab.press("x")
  expect tab.count(css(".foot.planted")) < 4
  name = "chart-{answer.name()}-{if is_dark { "dark" } else { "light" }}"
  tab.screenshot(name)

  // A bar belongs to the leg whose name is level with it.
  (bars, playhead) = (tab.bounding_boxes(css(".stance")), tab.bounding_box(css(".head .playhead")))
  var found = ""
  for leg in Leg.all {
    label = tab.bounding_box(css(".chart .name", showing: leg.label))
    for spot in bars.filter(bar => bar.width > 8.0).map(bar => middle(bar)) {
      if (spot.y - middle(label).y).abs() > label.height / 2.0 { continue }
      x = if (spot.x - playhead.x).abs() < 3.0 { spot.x + 5.0 } else { spot.x }
      found.add("@ {name} {leg.name} {x.round()} {spot.y.round()};")
    }
  }

  panel = tab.bounding_box(css(".chart"))
  found + "@ {name} panel {(panel.x + 8.0).round()} {middle(panel).y.round()};"
}

// Saves a picture of a review. It returns a spot on the bare face of each answer's button, as in
// "@ pad-sound-left_hind-dark left_hind 120 240;", where the call follows the truth.
pub fn take_pad(truth: Answer, called: Answer, is_dark: Bool) -> Text {
  Chance.dice = dice_for(truth)
  tab = open_page(window: (1000, 520))
  tab.set_dark_mode(is_dark)
  tab.press("n")
  wait(2s)

  // The pointer stays on his call, as it would.
  tab.click(called.label())
  name = "pad-{truth.name()}-{called.name()}-{if is_dark { "dark" } else { "light" }}"
  tab.screenshot(name)
  var found = ""
  for answer in legs.answers {
    button = tab.bounding_box(answer.label())
    found.add("@ {name} {answer.name()} {(button.x + 7.0).round()} {middle(button).y.round()};")
  }

  found
}

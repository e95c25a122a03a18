// The onlooker is never told the answer. It works it out as a person would, from where the hooves
// and the head are drawn, and uses none of the page's own rules.
import test_tabs { BrowserTab, css, wait }
import ../rules/signs { Signs }
import ./sight { Shape, Spot, survey }

// A page that it watches has to be drawn at this many frames a second.
pub const onlooker_rate = 40
const frames_a_stride = 60

// The two numbers that an element's transform begins with.
pub fn position(tab: BrowserTab, selector: Str) -> (F64, F64) {
  transform = tab.attribute(css(selector), "transform") else panic("{selector} has no transform")
  (_, some(rest)) = transform.cut('(') else panic("{selector} has an odd transform")
  numbers =
    rest.cut(')').0.split(' ').list().map(word => word.to_float() else panic("not a number"))
  (numbers[0], numbers[1])
}

// Where one hoof's toe is in each frame of a stride, in centimetres forward and down.
data Trail { hoof: Shape, toes: List<Spot> = [] }

fn Trail.ground(self) -> F64 { @toes.map(toe => toe.y).max() else panic("no frames") }
fn Trail.is_down(self, frame: Int) -> Bool { @toes[frame].y == @ground() }
fn Trail.frames_down(self) -> Int { @toes.count(toe => toe.y == @ground()) }
fn Trail.mean_x(self) -> F64 { @toes.sum(toe => toe.x) / F64(@toes.size) }

// Where it lands on the ground, which passes under her at a stride of 144 cm.
fn Trail.print(self) -> F64 {
  frame = @toes.find_where(toe => toe.y == @ground()) else panic("it never lands")
  @toes[frame].x + 144.0 * F64(frame) / F64(frames_a_stride)
}

// The label of the answer that her walk points to, and what there was to go by. That's her shortest
// step, her briefest stance as a percentage of a stride, the furthest that her head moved from its
// usual height, and the height of the middle of her back. Lengths are in centimetres.
pub data Sighting { answer: Text, step: F64, stance: F64, nod: F64, back: F64 }

pub fn diagnose(tab: BrowserTab) -> Text { watch_a_stride(tab).answer }

pub fn watch_a_stride(tab: BrowserTab) -> Sighting {
  shapes = survey(tab, ["hoof", "limb", "udder", "body", "head"])
  (body, udder) = (first_of(shapes, "body"), first_of(shapes, "udder"))
  trunk = body.outline(tab)
  faces_right = first_of(shapes, "head").spot(tab).x > trunk.sum(spot => spot.x) / F64(trunk.size)
  (near_side, far_side) = if faces_right { ("Right", "Left") } else { ("Left", "Right") }
  (trails, heights) = follow(tab, shapes, faces_right)

  // Her front feet are the two toward her head. The nearer of a pair stands lower on the screen.
  expect trails.size == 4
  feet = trails.sorted_by(trail => -trail.mean_x())
  var sore = List<Text>(), step = 144.0
  for (end, pair) in [("front", feet[..2]), ("hind", feet[2..])] {
    [far, near] = pair.sorted_by(trail => trail.ground()) else panic("a pair has two feet")
    expect_depth(near, far, udder, body)
    if looks_sore(near, far, heights, end == "front") { sore.push("{near_side} {end}") }
    if looks_sore(far, near, heights, end == "front") { sore.push("{far_side} {end}") }
    near_step = (near.print() - far.print()).floor_mod(144.0)
    step = min(step, min(near_step, 144.0 - near_step))
  }

  expect sore.size <= 1
  (briefest, usual) = (feet.map(foot => foot.frames_down()).min() else 0, usual_height(heights))
  overhead = body.spot(tab, y: -200.0)
  spine = trunk.min_by(spot => spot.distance(overhead)) else panic("she has no back")
  Sighting {
    answer: sore.first() else "Sound",
    step,
    stance: 100.0 * F64(briefest) / F64(frames_a_stride),
    nod: heights.map(height => (height - usual).abs()).max() else 0.0,
    back: (body.spot(tab).y - spine.y) / body.scale(),
  }
}

// Lets a stride go by, and returns each hoof's trail and her head's height in each frame.
fn follow(tab: BrowserTab, shapes: [Shape], faces_right: Bool) -> (List<Trail>, List<F64>) {
  head = first_of(shapes, "head")
  down = 1.0 / head.scale()
  forward = if faces_right { down } else { -down }
  var trails = shapes.filter(shape => shape.kind == "hoof").map(hoof => Trail { hoof })
  var heights = List<F64>()
  for frame in 0..frames_a_stride {
    wait(1s / onlooker_rate)
    if frame % 13 == 0 { expect_whole_legs(tab, shapes) }
    heights.push(-head.spot(tab).y * down)
    for edit trail in trails {
      toe = trail.hoof.spot(tab)
      trail.toes.push(Spot { x: toe.x * forward, y: toe.y * down })
    }
  }

  // A limb comes out of the end of her that its hoof is under.
  for i, limb in shapes.filter(shape => shape.kind == "limb") {
    expect (top_of(limb.outline(tab)).x * forward).is_near(trails[i].mean_x(), 40.0)
  }

  (trails, heights)
}

fn first_of(shapes: [Shape], kind: Str) -> Shape {
  shapes.first_where(shape => shape.kind == kind) else panic("she has no {kind}")
}

fn top_of(outline: [Spot]) -> Spot { outline.min_by(spot => spot.y) else panic("it's empty") }

// Each hoof is on the end of a limb that's on its own side of her udder, and that comes out of her
// body. Otherwise her legs would tell one story, and her feet another.
fn expect_whole_legs(tab: BrowserTab, shapes: [Shape]) {
  (udder, body) = (first_of(shapes, "udder"), first_of(shapes, "body"))
  (trunk, centimetre) = (body.outline(tab), body.scale())
  limbs = shapes.filter(shape => shape.kind == "limb")
  hooves = shapes.filter(shape => shape.kind == "hoof")
  expect limbs.size == hooves.size
  for i, hoof in hooves {
    (outline, middle) = (limbs[i].outline(tab), hoof.spot(tab, x: -7.0, y: -4.0))
    expect (limbs[i].layer < udder.layer) == (hoof.layer < udder.layer)
    expect outline.any(spot => spot.distance(middle) < 2.0 * centimetre)
    expect top_of(outline).is_inside(trunk)
  }
}

// What hides what has to agree with the ground about which leg is nearer.
fn expect_depth(near: Trail, far: Trail, udder: Shape, body: Shape) {
  expect near.ground() >= far.ground() + 5.0
  expect far.hoof.layer < udder.layer < near.hoof.layer and far.hoof.layer < body.layer
}

fn looks_sore(foot: Trail, partner: Trail, head: [F64], is_front: Bool) -> Bool {
  if foot.frames_down() <= partner.frames_down() - 2 { return true }
  if foot.frames_down() >= partner.frames_down() + 2 { return false }
  if foot.mean_x() < partner.mean_x() - 4.0 { return true }

  usual = usual_height(head)
  nods = head.map(height => if is_front { height - usual } else { usual - height })
  peak = nods.find(nods.max() else 0.0) else 0
  nods[peak] > 2.5 and foot.is_down(peak) and not partner.is_down(peak)
}

// The head rests for half of each stride, so its middle height is its usual one.
fn usual_height(head: [F64]) -> F64 { head.sorted()[head.size / 2] }

// Each list has what's to be seen at strengths 0 to 5. A stance is timed to the nearest frame, and
// every head bobs by 0.6 cm.
pub fn expect_to_show(seen: Sighting, shown: Signs) {
  expect seen.step.is_near([72.0, 65.0, 62.0, 58.0, 53.0, 47.0][shown.short_step], 0.1)
  expect seen.stance.is_near([68.0, 62.0, 59.0, 53.0, 47.0, 41.0][shown.brief_stance], 1.67)
  expect seen.nod.is_near([0.0, 4.0, 7.0, 11.0, 16.0, 22.0][shown.head_nod], 1.2)
  expect seen.back.is_near([140.25, 144.25, 146.25, 150.25, 153.25, 158.25][shown.arched_back], 0.1)
}

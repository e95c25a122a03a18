// The shapes that a cow is drawn from, as SVG paths in the same centimetres as her pose.
import math { tau }
import random
import ../rules/legs { End, Leg }
import ../rules/look { Look }
import ./point { Point, at, rounded_shape }
import ./pose { Hoof, home }

// Her head hangs from the poll, and tips up as it rises.
pub data Head { poll: Point, tilt: F64 }

pub fn head_at(lift: F64) -> Head {
  Head { poll: at(106.0 - lift.abs() * 0.15, -137.0 - lift), tilt: -0.75 * lift }
}

fn Head.place(self, x: F64, y: F64) -> Point { @poll + at(x, y).turned(@tilt) }

// Her trunk and neck, clockwise from the root of her tail. A rounded corner rises by 3/4 of its own
// lift and 1/8 of each neighbor's, so the middle of her back rises by just `arch`.
pub fn body(arch: F64, head: Head) -> Text {
  lift = -137.0 - head.poll.y
  rounded_shape([
    at(-82.0, -139.0 + arch * 0.25), at(-62.0, -143.0), at(-46.0, -145.0 - arch * 0.3),
    at(-30.0, -141.0 - arch * 0.8), at(-2.0, -140.0 - arch * 1.075), at(26.0, -141.0 - arch * 0.75),
    at(50.0, -146.0), at(76.0, -137.0 - lift * 0.4), head.place(4.0, -1.0), head.place(12.0, 14.0),
    head.place(4.0, 30.0), at(88.0, -98.0 - lift * 0.35), at(78.0, -72.0), at(52.0, -69.0),
    at(24.0, -63.0 - arch * 0.33), at(-10.0, -60.0 - arch * 0.42), at(-40.0, -72.0 - arch * 0.17),
    at(-62.0, -88.0), at(-78.0, -112.0),
  ])
}

// A joint of a leg, and half of the leg's thickness there.
data Joint { center: Point, radius: F64 }

pub fn leg(which: Leg, hoof: Hoof) -> Text {
  joints = joints_of(which.end, home(which), hoof)
  var front = List<Point>(), back = List<Point>()
  for i, joint in joints {
    (above, below) = (joints[max(i - 1, 0)], joints[min(i + 1, joints.size - 1)])
    across = above.center.across(below.center) * joint.radius
    front.push(joint.center + across)
    back.push(joint.center - across)
  }

  rounded_shape(front + back.reversed())
}

// A front knee folds forward and a hock points backward. The top of each leg slides under her hide
// as the foot swings, as a real shoulder and thigh do.
fn joints_of(end: End, x: F64, hoof: Hoof) -> List<Joint> {
  swing = hoof.toe.x - x - 8.0
  fetlock = hoof.toe + at(-10.0, -15.0).turned(hoof.tilt)
  coronet = hoof.toe + at(-7.5, -3.0).turned(hoof.tilt)
  is_front = end == :front
  root = if is_front { at(x + swing * 0.1, -124.0) } else { at(x + 1.0 + swing * 0.04, -124.0) }
  top = at(x - 1.0 + swing * 0.33, -82.0 - (if is_front { 0.0 } else { 10.0 }) + swing.abs() * 0.07)
  bend = if is_front {
    1.0 + 15.0 * hoof.fold
  } else {
    -13.0 - 7.0 * hoof.fold + swing.abs() * 0.08
  }

  knee = top.toward(fetlock, 0.54) + top.across(fetlock) * bend
  bulk = if is_front { 12.5 } else { 20.0 }
  [
    Joint { center: root, radius: bulk + 2.0 },
    Joint { center: top, radius: bulk },
    Joint { center: top.toward(knee, 0.72), radius: bulk * 0.2 + 3.6 },
    Joint { center: knee, radius: 7.0 },
    Joint { center: knee.toward(fetlock, 0.25), radius: 4.2 },
    Joint { center: knee.toward(fetlock, 0.8), radius: 4.0 },
    Joint { center: fetlock, radius: 5.8 },
    Joint { center: fetlock.toward(coronet, 0.5), radius: 4.6 },
    Joint { center: coronet, radius: 6.0 },
  ]
}

pub fn tail_tip(time: F64) -> Point { at(-91.0 + 3.0 * (2.0 * tau * time).sin(), -74.0) }

// The patches on her coat. They stay above her knees, so that no coat hides or marks a foot.
pub fn markings(look: Look) -> List<Text> {
  var rng = random.new(look.markings)
  match look.coat {
    :holstein => patches(edit rng, 6, 24.0)
    :ayrshire => patches(edit rng, 13, 14.0)
    :guernsey => patches(edit rng, 4, 17.0)
    :belted => ["M -26 -170 Q -34 -110 -24 -50 H 22 Q 32 -110 24 -170 Z"]
    :jersey | :swiss => []
  }
}

// Spreads ragged patches from her rump to her neck.
fn patches(edit rng: random.Rng, count: Int, radius: F64) -> List<Text> {
  var shapes = List<Text>()
  for i in 0..count {
    center = at(-85.0 + 190.0 * (F64(i) + rng.float()) / F64(count), -142.0 + 52.0 * rng.float())
    var corners = List<Point>()
    for corner in 0..10 {
      corners.push(
        center + at(radius * (0.55 + 0.85 * rng.float()), 0.0).turned(36.0 * F64(corner))
      )
    }

    shapes.push(rounded_shape(corners))
  }

  shapes
}

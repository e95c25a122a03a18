// Where each part of a cow is at a moment of her walk. She faces +x, the ground is at y = 0, and
// the origin moves with her. Time is counted in strides.
import math { pi, tau }
import ../rules/gait { Gait, beat, nod_ticks, sound_stance, stride_length, stride_ticks }
import ../rules/legs { Leg }
import ./point { Point, at }

// Her shoulders and hips are three quarters of a stride apart, which is what puts a sound hind foot
// in the print of the front foot ahead of it.
const half_wheelbase = F64(stride_length) * 3.0 / 8.0

// Where this foot is halfway through a sound stance.
pub fn home(leg: Leg) -> F64 {
  if leg.end == :front { half_wheelbase } else { -half_wheelbase }
}

fn in_strides(ticks: Int) -> F64 { F64(ticks) / F64(stride_ticks) }

fn since_landing(gait: Gait, leg: Leg, time: F64) -> F64 {
  (time - in_strides(gait.footfall(leg).lands)).floor_mod(1.0)
}

// The x of the print that this foot is standing in, or has just left.
pub fn last_print(gait: Gait, leg: Leg, time: F64) -> F64 {
  footfall = gait.footfall(leg)
  since_beat = in_strides(footfall.lands - beat(leg)) + since_landing(gait, leg, time)
  ahead = (in_strides(sound_stance) / 2.0 - since_beat) * F64(stride_length)
  home(leg) + ahead - F64(footfall.shortfall)
}

// `tilt` is how many degrees the heel is raised, and `fold` runs from 0 for a straight leg to 1.
pub data Hoof { toe: Point, tilt: F64, fold: F64 }

const tilt_at_lift_off = 32.0

pub fn hoof(gait: Gait, leg: Leg, time: F64) -> Hoof {
  stance = in_strides(gait.footfall(leg).stance)
  since = since_landing(gait, leg, time)
  print = last_print(gait, leg, time)
  if since < stance {
    return Hoof {
      toe: at(print, 0.0),
      tilt: tilt_at_lift_off * ease((since - stance) / 0.1 + 1.0),
      fold: 0.0,
    }
  }

  swung = (since - stance) / (1.0 - stance)
  fold = (pi * swung.pow(0.75)).sin()

  // A foot that's snatched up early is also carried higher.
  clearance = 7.0 + 30.0 * (in_strides(sound_stance) - stance)
  Hoof {
    toe: at(print + F64(stride_length) * ease(swung), -clearance * fold),
    tilt: (tilt_at_lift_off + 55.0 * fold) * (1.0 - ease(swung)),
    fold,
  }
}

// How far a nod has raised her head.
pub fn nod_lift(gait: Gait, time: F64) -> F64 {
  from_peak = (time - in_strides(gait.nod.peak) + 0.5).floor_mod(1.0) - 0.5
  F64(gait.nod.lift) * ease(1.0 - from_peak.abs() / in_strides(nod_ticks))
}

// Every cow's head bobs a little, and equally for both sides.
pub fn head_lift(gait: Gait, time: F64) -> F64 {
  nod_lift(gait, time) + 0.6 * (2.0 * tau * time).sin()
}

// Rises smoothly from 0 to 1 as `share` does, and stays level outside that range.
fn ease(share: F64) -> F64 { (1.0 - (pi * share.clamp(0.0, 1.0)).cos()) / 2.0 }

// A cow's legs, the answers that can be given about her, and how two answers can differ.
// Left and right are always the cow's own.
import json { Json }

pub type Side = left | right
pub type End = front | hind

pub table Leg | side: Side | end: End | label: Str {
  left_front  | :left      | :front   | "Left front"
  right_front | :right     | :front   | "Right front"
  left_hind   | :left      | :hind    | "Left hind"
  right_hind  | :right     | :hind    | "Right hind"
}

pub Leg is Json

pub fn Side.other(self) -> Side {
  if self == :left { :right } else { :left }
}

pub fn leg_at(side: Side, end: End) -> Leg {
  claim result.side == side and result.end == end

  match (side, end) {
    (:left, :front) => :left_front
    (:right, :front) => :right_front
    (:left, :hind) => :left_hind
    (:right, :hind) => :right_hind
  }
}

// The other leg of the same pair, which this one is compared with.
pub fn Leg.partner(self) -> Leg {
  claim result.end == @end and result.side != @side

  leg_at(@side.other(), @end)
}

pub fn Leg.words(self) -> Text { "{@side.name} {@end.name}" }

// The way that she crosses the screen. `dx` is the sign of her motion along the screen's x axis.
pub table Heading | dx: Int {
  leftward        | -1
  rightward       | 1
}

pub Heading is Json

pub fn Heading.reversed(self) -> Heading {
  claim result != self

  if self == :leftward { :rightward } else { :leftward }
}

// Seen from above, with x to the screen's right and y away from the viewer, an animal's left is a
// quarter turn anticlockwise from the way that it faces.
spec fn quarter_turn_anticlockwise(x: Int, y: Int) -> (Int, Int) { (-y, x) }

// The side of her that faces the viewer.
pub fn Heading.near_side(self) -> Side {
  claim (result == :left) == (quarter_turn_anticlockwise(@dx, 0).1 < 0)

  if self == :leftward { :left } else { :right }
}

// What's true of a cow, or what someone says of her. There's no way to write two sore legs.
pub type Answer = sound | sore(Leg)
pub Answer is Json

pub const answers: List<Answer> = [
  :sore(:left_front), :sore(:right_front), :sore(:left_hind), :sore(:right_hind), :sound,
]

pub fn Answer.leg(self) -> Leg? {
  if self is :sore(leg) { leg } else { none }
}

pub fn Answer.name(self) -> Text { @leg()?.name else "sound" }
pub fn Answer.label(self) -> Text { @leg()?.label else "Sound" }

pub table Verdict | label: Str {
  correct         | "Correct"
  wrong_side      | "Wrong side"
  wrong_end       | "Wrong end"
  diagonal        | "Wrong side and end"
  missed          | "Missed a lame cow"
  false_alarm     | "False alarm"
}

pub fn judge(truth: Answer, called: Answer) -> Verdict {
  claim (result == :correct) == (truth == called)
  claim (result == :missed) == (truth != :sound and called == :sound)
  claim (result == :false_alarm) == (truth == :sound and called != :sound)
  claim if truth is :sore(sore) and called is :sore(picked) {
    (result is :wrong_side | :diagonal) == (sore.side != picked.side)
      and (result is :wrong_end | :diagonal) == (sore.end != picked.end)
  }

  match (truth, called) {
    (:sound, :sound) => :correct
    (:sound, :sore(_)) => :false_alarm
    (:sore(_), :sound) => :missed
    (:sore(sore), :sore(picked)) => compare(sore.side == picked.side, sore.end == picked.end)
  }
}

table compare(is_same_side: Bool, is_same_end: Bool) -> Verdict {
  true  | true  => :correct
  false | true  => :wrong_side
  true  | false => :wrong_end
  false | false => :diagonal
}

// What the page teaches about each sign, and about each kind of mistake.
import ./rules/legs { Verdict }
import ./rules/signs { Sign }

pub table what_to_watch(sign: Sign) -> Str {
  :short_step   => "The sore foot lands short. A hind print falls behind the front one for a sore hind, and ahead of it for a sore front."
  :brief_stance => "The sore foot is put down late and snatched up early."
  :head_nod     => "Her head lifts as a sore front takes her weight, and dips as a sore hind does."
  :arched_back  => "It says that she hurts, but never where."
}

pub table advice(habit: Verdict) -> Str {
  :wrong_side  => "Decide near or far first. If she's walking to your left, the near legs are her left. If to your right, her right."
  :wrong_end   => "Compare the two front feet, and then the two hinds. If both pairs are even, watch her head: a lift is a front foot, and a dip is a hind."
  :diagonal    => "Find the end first, by an uneven pair of feet, or by her head: a lift is a front foot, and a dip is a hind. Then decide near or far."
  :missed      => "A level back doesn't clear her. Check her prints, her rhythm and her head before you call her sound."
  :false_alarm => "Name the sign before you name the leg. Watch a sound cow in the study pen to reset your eye."
  :correct     => "Keep it up."
}

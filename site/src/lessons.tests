import ./explanation { correction }
import ./picture/pose
import ./rules/gait { gait_of }
import ./rules/legs { Leg, leg_at }
import ./rules/signs { Condition, Limp, Signs }

test "a hind foot that misses the print isn't blamed for its front foot's short step" {
  expect what_to_watch(:short_step)
    == "The sore foot lands short. A hind print falls behind the front one for a sore hind, and ahead of it for a sore front."
}

test "someone who mixes up her ends is told what to do when both pairs are even" {
  expect advice(:wrong_end)
    == "Compare the two front feet, and then the two hinds. If both pairs are even, watch her head: a lift is a front foot, and a dip is a hind."
}

type Part = feet | head | back

// The parts of her that move differently from a sound cow's.
fn telling_parts(condition: Condition) -> List<Part> {
  (walk, sound) = (gait_of(condition), gait_of(:sound))
  Part.all.filter(part => match part {
    :feet => walk.footfalls != sound.footfalls
    :head => walk.nod.lift != 0
    :back => walk.arch != 0
  })
}

// The parts of her that these words send someone to look at.
fn parts_named(words: Str) -> List<Part> {
  Part.all.filter(part => match part {
    :feet => ["orange foot", "feet", "prints"].any(name => words.contains(name))
    :head => words.contains("head")
    :back => words.contains("her back")
  })
}

test "a correction points only at parts that give her away, and after a miss at all of them" (
  sore: Leg,
  limp: Limp,
) {
  condition = Condition.lame(sore, limp)
  telling = telling_parts(condition)
  expect parts_named(correction(condition, :sound, :leftward) else "") == telling
  for picked in Leg.all.filter(leg => leg.end != sore.end) {
    named = parts_named(correction(condition, :sore(picked), :leftward) else "")
    expect not named.is_empty() and named.all(part => telling.has(part))
  }
}

test "the advice on finding her sore end works on every lame cow" (sore: Leg, limp: Limp) {
  locating = telling_parts(:lame(sore, limp)).filter(part => part != :back)
  for habit in [Verdict.wrong_end, Verdict.diagonal, Verdict.missed] {
    expect parts_named(advice(habit)).any(part => locating.has(part))
  }
}

test "the lesson on prints says where they really fall, for each sore leg" {
  (sore, short_step) = (each(Leg.all), each(1..=5))
  walk = gait_of(:lame(sore, Signs { short_step }))

  // Prints are a stride apart, so this is how far the hind's is past the nearest of the front's.
  (hind, front) = (leg_at(sore.side, :hind), leg_at(sore.side, :front))
  apart = pose.last_print(walk, hind, 0.1) - pose.last_print(walk, front, 0.1)
  past = (apart + 72.0).floor_mod(144.0) - 72.0
  expect past.abs() > 1.0
  place = if past > 0.0 { "ahead of" } else { "behind" }
  clauses = what_to_watch(:short_step).split(',').list()
  expect clauses.any(clause => clause.contains(place) and clause.contains("a sore {sore.end.name}"))
}

// Chooses the next cow. Chance picks her looks, her heading and her answer, each by itself, and
// what the learner has shown so far only picks her signs.
import random
import ./legs { Answer, Heading, answers }
import ./look { Coat, Look, names }
import ./signs { Condition, Limp, Sign, Signs, condition_of, faint }
import ./skills { Skills, is_least_help, least_mastered_locator }

// The first few cows aren't tests, so that a newcomer sees all that there is to look for.
pub const warm_up_cows = 3

// `tested` is the sign that she's a test of, if she is one. `dealt_for` is the record that her
// signs were chosen for, which another tab can change before she's called.
pub data Cow {
  look: Look,
  heading: Heading,
  condition: Condition,
  tested: Sign?,
  dealt_for: Skills,
}

// All the chance that goes into a cow.
pub data Dice { look: Look, heading: Heading, answer: Answer, is_test: Bool, follows_run: Bool }

// One seed gives all that shows before she takes a step, and the other gives what's in her feet.
pub fn roll(looks_seed: Int, feet_seed: Int) -> Dice {
  var looks = random.new(looks_seed), feet = random.new(feet_seed)
  (look, heading) = roll_looks(edit looks)
  Dice {
    look,
    heading,
    answer: answers[feet.below(answers.size)],
    is_test: feet.below(3) > 0,
    follows_run: feet.below(2) == 0,
  }
}

pub fn roll_looks(edit looks: random.Rng) -> (Look, Heading) {
  look = Look {
    name: names[looks.below(names.size)],
    coat: Coat.all[looks.below(Coat.all.size)],
    size: looks.between(88, 110),
    markings: looks.below(1_000_000),
  }

  (look, if looks.below(2) == 0 { :leftward } else { :rightward })
}

// `cows_drilled` leaves out the cows of any herd check, which don't use up the warm-up.
pub fn deal(skills: Skills, cows_drilled: Int, dice: Dice) -> Cow {
  claim result.condition.answer() == dice.answer
  claim result.look == dice.look and result.heading == dice.heading
  claim result.dealt_for == skills
  claim (result.tested is not none)
    == (dice.is_test and cows_drilled >= warm_up_cows and dice.answer != :sound)

  // A test shows its sign at the learner's level, and no other. The arch can't appear alone, since
  // it names no leg, so its test has just one other sign, which is faint.
  spec shown = result.condition.signs()
  claim if result.tested is some(sign) {
    shown.strength(sign) == skills.at(sign).level
      and total(shown) == shown.strength(sign) + if sign.locates { 0 } else { faint }
  }

  // That other sign is never one that he leans on, and he can't be further along with it than with
  // one that could have come instead.
  claim if result.tested == :arched_back {
    every trace: Sign {
      if trace.locates and shown.strength(trace) > 0 { is_least_help(skills, trace) }
    }
  }

  claim if result.tested is none and dice.answer != :sound {
    every sign: Sign { shown.strength(sign) == skills.level_in_a_mix(sign) }
  }

  // An overdue sign goes first. Otherwise no sign is passed over, unless the dice say to follow a
  // run and there's one to follow.
  claim if result.tested is some(sign) {
    if skills.waits.most_overdue() is some(overdue) {
      sign == overdue
    } else {
      (dice.follows_run and skills.at(sign).hits > 0 and not skills.at(sign).is_mastered())
        or every other: Sign { skills.at(sign).tests <= skills.at(other).tests }
    }
  }

  is_test = dice.is_test and cows_drilled >= warm_up_cows and dice.answer != :sound
  tested = if is_test { some(sign_to_test(skills, dice.follows_run)) } else { none }
  limp = if tested is some(sign) { test_of(skills, sign) } else { mix(skills) }
  condition = condition_of(dice.answer, limp)
  Cow { look: dice.look, heading: dice.heading, condition, tested, dealt_for: skills }
}

spec fn total(shown: Signs) -> Int {
  shown.short_step + shown.brief_stance + shown.head_nod + shown.arched_back
}

// A sign that he has mastered never hands him a mixed cow's leg while he has another to learn. When
// he hasn't, she shows just one, which is faint and isn't one that he leans on.
pub proof fn a_mastered_sign_is_taken_away(
  skills: Skills,
  cows_drilled: Int,
  dice: Dice,
  sign: Sign,
) {
  spec cow = deal(skills, cows_drilled, dice)
  spec shown = cow.condition.signs()

  require cow.condition != :sound, cow.tested is none

  claim shown.locate_a_leg()
  claim if not skills.at(sign).is_mastered() { shown.strength(sign) > 0 }
  claim if skills.at(sign).is_mastered() and shown.strength(sign) > 0 {
    skills.has_mastered_every_locator()
      and sign.locates
      and not skills.lean_on(sign)
      and shown.short_step + shown.brief_stance + shown.head_nod == faint
  }
}

// The explanation and the cards go by a sign's treatment, so that has to be true of her.
pub proof fn her_treatment_is_what_she_shows(
  skills: Skills,
  cows_drilled: Int,
  dice: Dice,
  sign: Sign,
) {
  spec cow = deal(skills, cows_drilled, dice)
  spec (strength, skill) = (cow.condition.signs().strength(sign), skills.at(sign))

  require cow.condition != :sound, cow.tested is none

  claim match cow.dealt_for.treatment(sign) {
    :at_its_level => strength == skill.level and not skill.is_mastered()
    :left_out => strength == 0 and skill.is_mastered()
    :kept => strength == faint and skill.is_mastered() and skills.has_mastered_every_locator()
    :turned_down => 0 < strength < skill.level and skills.lean_on(sign)
  }
}

pub proof fn looks_never_hint(skills: Skills, cows_drilled: Int, dice: Dice, other: Dice) {
  spec cow = deal(skills, cows_drilled, dice)
  spec restyled =
    deal(skills, cows_drilled, Dice { ..dice, look: other.look, heading: other.heading })
  claim restyled.condition == cow.condition and restyled.tested == cow.tested
}

// Any looks and heading can go with any feet. So if the two seeds are independent, neither half of
// a cow tells anything about the other.
pub proof fn each_seed_keeps_to_its_half(
  skills: Skills,
  cows_drilled: Int,
  looks: Int,
  feet: Int,
  other: Int,
) {
  spec cow = deal(skills, cows_drilled, roll(looks, feet))
  spec restyled = deal(skills, cows_drilled, roll(other, feet))
  spec reshod = deal(skills, cows_drilled, roll(looks, other))
  claim restyled.condition == cow.condition and restyled.tested == cow.tested
  claim reshod.look == cow.look and reshod.heading == cow.heading
}

// The signs take turns, except that one which is close to fading sometimes goes again. That
// can give it any lead in tests, so a sign that's overdue doesn't wait for the rest to catch up.
fn sign_to_test(skills: Skills, follows_run: Bool) -> Sign {
  if skills.waits.most_overdue() is some(sign) { return sign }
  on_a_run = Sign.all.filter(sign => skills.at(sign).hits > 0 and not skills.at(sign).is_mastered())
  if follows_run and on_a_run.max_by(sign => skills.at(sign).hits) is some(sign) { return sign }
  Sign.all.min_by(sign => skills.at(sign).tests) else panic("there are four signs")
}

fn test_of(skills: Skills, sign: Sign) -> Limp {
  alone = Signs {}.changed(sign, skills.at(sign).level)
  if sign.locates { alone } else { alone.changed(least_mastered_locator(skills), faint) }
}

fn mix(skills: Skills) -> Limp {
  Signs {
    short_step: skills.level_in_a_mix(:short_step),
    brief_stance: skills.level_in_a_mix(:brief_stance),
    head_nod: skills.level_in_a_mix(:head_nod),
    arched_back: skills.level_in_a_mix(:arched_back),
  }
}

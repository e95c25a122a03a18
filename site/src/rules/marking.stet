// What a call in the drill does to the learner's skills.
import ./deal { Cow }
import ./legs { Answer, judge }
import ./signs { Sign }
import ./skill { Skill, outcome_of }
import ./skills { Skills }

// Another tab may have changed a sign's level since she was dealt, and then she's no test of it.
pub fn is_overtaken(cow: Cow, tested: Sign, skills: Skills) -> Bool {
  cow.condition.signs().strength(tested) != skills.at(tested).level
}

pub fn skills_after(take skills: Skills, cow: Cow, called: Answer, is_first_look: Bool) -> Skills {
  claim marks_a_test(old skills, result, cow, called, is_first_look)
  claim leaves_the_rest(old skills, result, cow, called)
  claim is_first_look or earns_nothing(old skills, result)

  // A miss ends a sign's mastery, and it's back on mixed cows at once. It's faint there, since the
  // hit that mastered it ended any run of misses.
  claim every sign: Sign {
    was = old skills.at(sign)
    if was.is_mastered() and was.misses == 0 and is_a_miss_at_its_faintest(sign, cow, called) {
      not result.at(sign).is_mastered() and result.level_in_a_mix(sign) == 1
    }
  }

  // Every test that's called ends its sign's wait, whatever else it counts for.
  claim result.waits
    == if cow.tested is some(sign) { (old skills.waits).after_test(sign) } else { old skills.waits }

  verdict = judge(cow.condition.answer(), called)

  // Any leg passes a test of the arch, so someone who calls every cow lame never fails one. The
  // sound cows are what show that he can't read it.
  if verdict == :false_alarm { skills.arched_back.count_a_miss() }

  sign = cow.tested else return skills
  skills.waits = skills.waits.after_test(sign)
  if not is_overtaken(cow, sign, skills) {
    edit skill = skills.at(sign)
    skill = skill.after_test(sign, outcome_of(verdict), is_first_look)
  }

  skills
}

// A test at the sign's present level is marked by the call that was made.
spec fn marks_a_test(
  was: Skills,
  now: Skills,
  cow: Cow,
  called: Answer,
  is_first_look: Bool,
) -> Bool {
  outcome = outcome_of(judge(cow.condition.answer(), called))
  if cow.tested is some(sign)
      and cow.condition.signs().strength(sign) == was.at(sign).level
      and cow.condition != :sound {
    now.at(sign) == was.at(sign).after_test(sign, outcome, is_first_look)
  }
}

// Nothing else touches a skill, except that a false alarm is a miss in the arch's run. So only a
// test of a sign makes that sign fainter.
spec fn leaves_the_rest(was: Skills, now: Skills, cow: Cow, called: Answer) -> Bool {
  every sign: Sign {
    skill = was.at(sign)
    is_a_test = cow.tested == sign and cow.condition.signs().strength(sign) == skill.level
    is_a_miss = sign == :arched_back and cow.condition.answer() == :sound and called != :sound
    (level, misses) = if skill.misses == 1 {
      (min(skill.level + 1, 5), 0)
    } else {
      (skill.level, 1)
    }

    is_a_test
      or now.at(sign) == if is_a_miss { Skill { ..skill, level, hits: 0, misses } } else { skill }
  }
}

// No sign is faded or mastered, or brought any nearer to either.
spec fn earns_nothing(was: Skills, now: Skills) -> Bool {
  every sign: Sign {
    (before, after) = (was.at(sign), now.at(sign))
    after.level >= before.level
      and after.hits <= before.hits
      and (before.is_mastered() or not after.is_mastered())
  }
}

spec fn is_a_miss_at_its_faintest(sign: Sign, cow: Cow, called: Answer) -> Bool {
  verdict = judge(cow.condition.answer(), called)
  fails_its_test = cow.tested == sign
    and cow.condition.signs().strength(sign) == 1
    and not outcome_of(verdict).reads(sign)
  fails_its_test or (sign == :arched_back and verdict == :false_alarm)
}

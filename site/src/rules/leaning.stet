// Whether someone depends on one sign, going by his last few tests of each.
part of skills

pub const tests_to_compare = 2

// Someone leans on a sign if they do far better with it than with some sign that locates a leg.
// Far better is by half of the tests, and both signs are marked in the same way.
pub fn Skills.lean_on(self, sign: Sign) -> Bool {
  claim result == any other: Sign { @is_far_ahead(sign, other) }

  // Nobody is said to lean on a sign that they've hardly met, or have never read.
  claim if result { @at(sign).recent.size >= 2 and @at(sign).passes(sign) > 0 }

  Sign.all.any(other => other.locates and is_far_better(@at(sign), @at(other), sign))
}

// README.md's rule for leaning, with its own figures and its own marking.
spec fn Skills.is_far_ahead(self, sign: Sign, other: Sign) -> Bool {
  (tests, other_tests) = (@at(sign).recent, @at(other).recent)
  (passed, other_passed) = (marked_for(sign, tests), marked_for(sign, other_tests))
  other != :arched_back
    and tests.size >= 2
    and other_tests.size >= 2
    and @at(other).level >= @at(sign).level
    and 100 * passed * other_tests.size >= (100 * other_passed + 50 * other_tests.size) * tests.size
}

// When the arch is in question, any leg passes, in the other sign's tests as well as in its own.
spec fn marked_for(sign: Sign, tests: [Outcome]) -> Int {
  tests.count(outcome => outcome == :named or (sign == :arched_back and outcome == :noticed))
}

fn is_far_better(skill: Skill, other: Skill, marked_as: Sign) -> Bool {
  (tests, other_tests) = (skill.recent.size, other.recent.size)
  if tests < tests_to_compare or other_tests < tests_to_compare { return false }

  // Doing worse at a fainter sign shows only that it's fainter.
  if other.level < skill.level { return false }
  lead = skill.passes(marked_as) * other_tests - other.passes(marked_as) * tests
  2 * lead >= tests * other_tests
}

// Someone who has found every leg lately has nothing turned down.
pub proof fn a_clean_record_leans_on_nothing(skills: Skills, sign: Sign) {
  require every each_sign: Sign {
    skills.at(each_sign).recent.all(outcome => outcome == :named)
  }

  claim not skills.lean_on(sign)
}

// The drill never turns down every sign that could locate the leg.
pub proof fn some_locating_sign_is_left(skills: Skills) {
  claim not skills.lean_on(:short_step)
    or not skills.lean_on(:brief_stance)
    or not skills.lean_on(:head_nod)

  // One that's left is as plain as any of the three.
  spec plainest =
    max(skills.short_step.level, max(skills.brief_stance.level, skills.head_nod.level))
  claim (skills.short_step.level == plainest and not skills.lean_on(:short_step))
    or (skills.brief_stance.level == plainest and not skills.lean_on(:brief_stance))
    or (skills.head_nod.level == plainest and not skills.lean_on(:head_nod))

  // A 50-point lead needs half of one sign's tests passed and at most half of the other's, so no
  // ring of signs can each be ahead of the next.
  prove every sign: Sign {
    every other: Sign {
      if skills.is_far_ahead(sign, other) {
        margin(sign, skills.at(sign).recent) >= 0
          and margin(sign, skills.at(other).recent) <= 0
          and margin(sign, skills.at(sign).recent) != margin(sign, skills.at(other).recent)
      }
    }
  }
}

// How many more of these tests were passed than failed.
spec fn margin(sign: Sign, tests: [Outcome]) -> Int { 2 * marked_for(sign, tests) - tests.size }

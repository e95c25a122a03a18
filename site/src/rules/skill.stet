// How well someone reads one sign, going by the cows that tested it alone.
import json { Json }
import ./legs { Answer, Leg, Verdict, judge }
import ./signs { Sign, Strength, faint, obvious }
import ./waits { Waits }

pub const hits_to_fade = 3
pub const misses_to_restore = 2
pub const remembered_tests = 6

// A sign never fades out of its own tests.
pub type Level = Int where faint <= it <= obvious

// What came of a lame cow: her leg was named, she was only seen to be lame, or she was passed as
// sound.
pub type Outcome = named | noticed | overlooked
pub Outcome is Json

pub table outcome_of(verdict: Verdict) -> Outcome {
  :correct => :named
  :missed  => :overlooked
  _        => :noticed
}

pub proof fn a_call_has_its_outcome(sore: Leg, called: Answer) {
  spec outcome = outcome_of(judge(:sore(sore), called))
  claim (outcome == :named) == (called == :sore(sore))
  claim (outcome == :overlooked) == (called == :sound)
}

// An arched back can't name a leg, so it has been read if she's seen to be lame at all.
pub fn Outcome.reads(self, sign: Sign) -> Bool {
  claim result == if sign == :arched_back { self != :overlooked } else { self == :named }

  self == :named or (self == :noticed and not sign.locates)
}

// `hits` and `misses` are the current run at this level, and `recent` has the newest test last.
pub data Skill {
  level: Level = obvious,
  hits: Int where 0 <= it <= hits_to_fade = 0,
  misses: Int where 0 <= it < misses_to_restore = 0,
  tests: Size = 0,
  recent: List<Outcome> = [],
}

pub Skill is Json

// The run of hits is only ever complete at the faintest level, since elsewhere it starts again.
pub fn Skill.is_mastered(self) -> Bool {
  claim result == (@level == 1 and @hits == 3)

  @level == faint and @hits == hits_to_fade
}

pub fn Skill.after_test(self, sign: Sign, outcome: Outcome, is_first_look: Bool) -> Skill {
  spec is_hit = outcome.reads(sign) and is_first_look
  spec is_miss = not outcome.reads(sign)
  spec fades = is_hit and @hits >= 2 and @level > faint
  spec comes_back = is_miss and @misses == 1 and @level < obvious
  claim result.level == if fades { @level - 1 } else if comes_back { @level + 1 } else { @level }
  claim result.hits == if is_miss or fades { 0 } else if is_hit { min(@hits + 1, 3) } else { @hits }
  claim result.misses == if is_miss { 1 - @misses } else if is_hit { 0 } else { @misses }

  // The test is counted, and joins the five before it.
  claim result.tests == @tests + 1
  claim result.recent == @recent[max(@recent.size - 5, 0)..] + [outcome]

  // Nobody is given a harder sign for getting it wrong, or an easier one for getting it right.
  claim if outcome == :overlooked { result.level >= @level }
  claim if outcome == :named { result.level <= @level }

  var skill = copy self
  if not outcome.reads(sign) { skill.count_a_miss() } else if is_first_look { skill.count_a_hit() }

  skill.tests += 1
  skill.recent = latest(skill.recent + [outcome], remembered_tests)
  skill
}

fn Skill.count_a_hit(edit self) {
  @misses = 0
  @hits = min(@hits + 1, hits_to_fade)
  if @hits == hits_to_fade and @level > faint {
    @level -= 1
    @hits = 0
  }
}

pub fn Skill.count_a_miss(edit self) {
  @hits = 0
  if @misses + 1 < misses_to_restore {
    @misses += 1
  } else {
    @level = min(@level + 1, obvious)
    @misses = 0
  }
}

// How many of the recent tests were passed, if they're marked as a test of `sign` would be.
pub fn Skill.passes(self, sign: Sign) -> Int { @recent.count(outcome => outcome.reads(sign)) }

pub fn latest<T: Copy + Owned>(items: [T], count: Size) -> List<T> {
  items[max(items.size - count, 0)..]
}

pub data Skills {
  short_step: Skill = Skill {},
  brief_stance: Skill = Skill {},
  head_nod: Skill = Skill {},
  arched_back: Skill = Skill {},
  waits: Waits = Waits {},
}

pub Skills is Json

pub fn Skills.at(self, sign: Sign) -> edit Skill {
  match sign {
    :short_step => @short_step
    :brief_stance => @brief_stance
    :head_nod => @head_nod
    :arched_back => @arched_back
  }
}

pub const tests_to_compare = 2

// Someone leans on a sign if they do far better with it than with some sign that locates a leg.
// Far better is by half of the tests, and both signs are marked in the same way.
pub fn Skills.lean_on(self, sign: Sign) -> Bool {
  claim result == any other: Sign { @is_far_ahead(sign, other) }

  // Nobody is said to lean on a sign that they've hardly met, or have never read.
  claim if result { @at(sign).recent.size >= 2 and @at(sign).passes(sign) > 0 }

  Sign.all.any(other => other.locates and is_far_better(@at(sign), @at(other), sign))
}

// README.md's rule for leaning, with its own figures and its own marking.
spec fn Skills.is_far_ahead(self, sign: Sign, other: Sign) -> Bool {
  (tests, other_tests) = (@at(sign).recent, @at(other).recent)
  (passed, other_passed) = (marked_for(sign, tests), marked_for(sign, other_tests))
  other != :arched_back
    and tests.size >= 2
    and other_tests.size >= 2
    and @at(other).level >= @at(sign).level
    and 100 * passed * other_tests.size >= (100 * other_passed + 50 * other_tests.size) * tests.size
}

// When the arch is in question, any leg passes, in the other sign's tests as well as in its own.
spec fn marked_for(sign: Sign, tests: [Outcome]) -> Int {
  tests.count(outcome => outcome == :named or (sign == :arched_back and outcome == :noticed))
}

fn is_far_better(skill: Skill, other: Skill, marked_as: Sign) -> Bool {
  (tests, other_tests) = (skill.recent.size, other.recent.size)
  if tests < tests_to_compare or other_tests < tests_to_compare { return false }

  // Doing worse at a fainter sign shows only that it's fainter.
  if other.level < skill.level { return false }
  lead = skill.passes(marked_as) * other_tests - other.passes(marked_as) * tests
  2 * lead >= tests * other_tests
}

// Of the signs that locate a leg, this is the one that's least likely to give her away.
pub fn least_mastered_locator(skills: Skills) -> Sign {
  claim result.locates and is_least_help(skills, result)

  proof some_locating_sign_is_left(skills)
  var weakest = Sign.short_step
  if is_less_mastered(skills, :brief_stance, weakest) { weakest = :brief_stance }
  if is_less_mastered(skills, :head_nod, weakest) { weakest = :head_nod }
  weakest
}

fn is_less_mastered(skills: Skills, sign: Sign, other: Sign) -> Bool {
  (own, rival) = (skills.at(sign), skills.at(other))
  if own.level != rival.level { return own.level > rival.level }
  if skills.lean_on(sign) != skills.lean_on(other) { return skills.lean_on(other) }
  own.hits < rival.hits
}

pub spec fn is_least_help(skills: Skills, trace: Sign) -> Bool {
  not skills.lean_on(trace) and every other: Sign {
    (chosen, passed_over) = (skills.at(trace), skills.at(other))
    if other.locates {
      passed_over.level < chosen.level
        or (passed_over.level == chosen.level
          and (skills.lean_on(other) or passed_over.hits >= chosen.hits))
    }
  }
}

// What becomes of a sign on a mixed cow, which is a lame cow in the drill who isn't a test. A
// mastered sign is `kept` if she'd otherwise have nothing to show which leg is sore.
pub type Treatment = at_its_level | left_out | kept | turned_down

pub fn Skills.treatment(self, sign: Sign) -> Treatment {
  if @at(sign).is_mastered() {
    needs_one = Sign.all.all(other => not other.locates or @at(other).is_mastered())
    return if needs_one and sign == least_mastered_locator(self) { :kept } else { :left_out }
  }

  if @lean_on(sign) and @at(sign).level > faint { :turned_down } else { :at_its_level }
}

pub const leaning_penalty = 2

// How strongly a sign shows on a mixed cow.
pub fn Skills.level_in_a_mix(self, sign: Sign) -> Strength {
  claim result <= @at(sign).level

  // A mastered sign is left out, unless it's the one that she needs, and no other sign ever is.
  spec needs_it = @has_mastered_every_locator() and sign == least_mastered_locator(self)
  claim if @at(sign).is_mastered() {
    result == if needs_it { faint } else { 0 }
  } else {
    result > 0
  }

  claim if not @at(sign).is_mastered() {
    (result < @at(sign).level) == (@lean_on(sign) and @at(sign).level > faint)
  }

  claim if @lean_on(sign) and not @at(sign).is_mastered() { result == max(@at(sign).level - 2, 1) }

  level = @at(sign).level
  match @treatment(sign) {
    :at_its_level | :kept => level
    :turned_down => max(level - leaning_penalty, faint)
    :left_out => 0
  }
}

pub spec fn Skills.has_mastered_every_locator(self) -> Bool {
  @short_step.is_mastered() and @brief_stance.is_mastered() and @head_nod.is_mastered()
}

// Nobody can coast on one sign. Someone who finds every leg by it, and sees nothing wrong when
// another is just as plain, is shown less of it.
pub proof fn a_crutch_is_taken_away(skills: Skills, crutch: Sign, unseen: Sign) {
  spec (good, bad) = (skills.at(crutch), skills.at(unseen))

  require unseen != :arched_back, faint < good.level <= bad.level
  require good.recent.size >= 2, good.recent.all(outcome => outcome == :named)
  require bad.recent.size >= 2, bad.recent.all(outcome => outcome == :overlooked)

  claim skills.level_in_a_mix(crutch) < good.level
}

// Someone who has found every leg lately has nothing turned down.
pub proof fn a_clean_record_leans_on_nothing(skills: Skills, sign: Sign) {
  require every each_sign: Sign {
    skills.at(each_sign).recent.all(outcome => outcome == :named)
  }

  claim not skills.lean_on(sign)
}

// The drill never turns down every sign that could locate the leg.
pub proof fn some_locating_sign_is_left(skills: Skills) {
  claim not skills.lean_on(:short_step)
    or not skills.lean_on(:brief_stance)
    or not skills.lean_on(:head_nod)

  // One that's left is as plain as any of the three.
  spec plainest =
    max(skills.short_step.level, max(skills.brief_stance.level, skills.head_nod.level))
  claim (skills.short_step.level == plainest and not skills.lean_on(:short_step))
    or (skills.brief_stance.level == plainest and not skills.lean_on(:brief_stance))
    or (skills.head_nod.level == plainest and not skills.lean_on(:head_nod))

  // A 50-point lead needs half of one sign's tests passed and at most half of the other's, so no
  // ring of signs can each be ahead of the next.
  prove every sign: Sign {
    every other: Sign {
      if skills.is_far_ahead(sign, other) {
        margin(sign, skills.at(sign).recent) >= 0
          and margin(sign, skills.at(other).recent) <= 0
          and margin(sign, skills.at(sign).recent) != margin(sign, skills.at(other).recent)
      }
    }
  }
}

// How many more of these tests were passed than failed.
spec fn margin(sign: Sign, tests: [Outcome]) -> Int { 2 * marked_for(sign, tests) - tests.size }

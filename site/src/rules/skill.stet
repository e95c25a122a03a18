// How well someone reads one sign, going by the cows that tested it alone.
import json { Json }
import ./legs { Answer, Leg, Verdict, judge }
import ./lists { latest }
import ./signs { Sign, faint, obvious }

pub const hits_to_fade = 3
pub const misses_to_restore = 2
pub const remembered_tests = 6

// A sign never fades out of its own tests.
pub type Level = Int where faint <= it <= obvious

// What came of a lame cow: her leg was named, she was only seen to be lame, or she was passed as
// sound.
pub type Outcome = named | noticed | overlooked
pub Outcome is Json

pub table outcome_of(verdict: Verdict) -> Outcome {
  :correct => :named
  :missed  => :overlooked
  _        => :noticed
}

pub proof fn a_call_has_its_outcome(sore: Leg, called: Answer) {
  spec outcome = outcome_of(judge(:sore(sore), called))
  claim (outcome == :named) == (called == :sore(sore))
  claim (outcome == :overlooked) == (called == :sound)
}

// An arched back can't name a leg, so it has been read if she's seen to be lame at all.
pub fn Outcome.reads(self, sign: Sign) -> Bool {
  claim result == if sign == :arched_back { self != :overlooked } else { self == :named }

  self == :named or (self == :noticed and not sign.locates)
}

// `hits` and `misses` are the current run at this level, and `recent` has the newest test last.
pub data Skill {
  level: Level = obvious,
  hits: Int where 0 <= it <= hits_to_fade = 0,
  misses: Int where 0 <= it < misses_to_restore = 0,
  tests: Size = 0,
  recent: List<Outcome> = [],
}

pub Skill is Json

// The run of hits is only ever complete at the faintest level, since elsewhere it starts again.
pub fn Skill.is_mastered(self) -> Bool {
  claim result == (@level == 1 and @hits == 3)

  @level == faint and @hits == hits_to_fade
}

pub fn Skill.after_test(self, sign: Sign, outcome: Outcome, is_first_look: Bool) -> Skill {
  spec is_hit = outcome.reads(sign) and is_first_look
  spec is_miss = not outcome.reads(sign)
  spec fades = is_hit and @hits >= 2 and @level > faint
  spec comes_back = is_miss and @misses == 1 and @level < obvious
  claim result.level == if fades { @level - 1 } else if comes_back { @level + 1 } else { @level }
  claim result.hits == if is_miss or fades { 0 } else if is_hit { min(@hits + 1, 3) } else { @hits }
  claim result.misses == if is_miss { 1 - @misses } else if is_hit { 0 } else { @misses }

  // The test is counted, and joins the five before it.
  claim result.tests == @tests + 1
  claim result.recent == @recent[max(@recent.size - 5, 0)..] + [outcome]

  // Nobody is given a harder sign for getting it wrong, or an easier one for getting it right.
  claim if outcome == :overlooked { result.level >= @level }
  claim if outcome == :named { result.level <= @level }

  var skill = copy self
  if not outcome.reads(sign) { skill.count_a_miss() } else if is_first_look { skill.count_a_hit() }

  skill.tests += 1
  skill.recent = latest(skill.recent + [outcome], remembered_tests)
  skill
}

fn Skill.count_a_hit(edit self) {
  @misses = 0
  @hits = min(@hits + 1, hits_to_fade)
  if @hits == hits_to_fade and @level > faint {
    @level -= 1
    @hits = 0
  }
}

pub fn Skill.count_a_miss(edit self) {
  @hits = 0
  if @misses + 1 < misses_to_restore {
    @misses += 1
  } else {
    @level = min(@level + 1, obvious)
    @misses = 0
  }
}

// How many of the recent tests were passed, if they're marked as a test of `sign` would be.
pub fn Skill.passes(self, sign: Sign) -> Int { @recent.count(outcome => outcome.reads(sign)) }

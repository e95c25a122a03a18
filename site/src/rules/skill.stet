// How well someone reads one sign, going by the cows that tested it alone.
import json { Json }
import ./legs { Verdict }
import ./signs { Sign, faint, obvious }

pub const hits_to_fade = 3
pub const misses_to_restore = 2
pub const remembered_tests = 6

// A sign that's being drilled never fades out altogether.
pub type Level = Int where faint <= it <= obvious

// What came of a lame cow: her leg was named, she was only seen to be lame, or she was passed as
// sound.
pub type Outcome = named | noticed | overlooked
pub Outcome is Json

pub table outcome_of(verdict: Verdict) -> Outcome {
  :correct => :named
  :missed  => :overlooked
  _        => :noticed
}

// An arched back can't name a leg, so it has been read if she's seen to be lame at all.
pub fn Outcome.reads(self, sign: Sign) -> Bool {
  claim result == if sign == :arched_back { self != :overlooked } else { self == :named }

  self == :named or (self == :noticed and not sign.locates)
}

// `hits` and `misses` are the current run at this level, and `recent` has the newest test last.
pub data Skill {
  level: Level = obvious,
  hits: Int where 0 <= it <= hits_to_fade = 0,
  misses: Int where 0 <= it < misses_to_restore = 0,
  tests: Size = 0,
  recent: List<Outcome> = [],
}

pub Skill is Json

// The run of hits is only ever complete at the faintest level, since elsewhere it starts again.
pub fn Skill.is_mastered(self) -> Bool { @level == faint and @hits == hits_to_fade }

pub fn Skill.after_test(self, sign: Sign, outcome: Outcome) -> Skill {
  spec is_hit = outcome.reads(sign)
  spec fades = is_hit and @hits >= 2 and @level > faint
  spec comes_back = not is_hit and @misses == 1 and @level < obvious
  claim result.level == if fades { @level - 1 } else if comes_back { @level + 1 } else { @level }
  claim result.hits == if is_hit and not fades { min(@hits + 1, 3) } else { 0 }
  claim result.misses == if is_hit or @misses == 1 { 0 } else { 1 }

  // Nobody is given a harder sign for getting it wrong, or an easier one for getting it right.
  claim if outcome == :overlooked { result.level >= @level }
  claim if outcome == :named { result.level <= @level }

  var skill = if outcome.reads(sign) { @after_hit() } else { @after_miss() }
  skill.tests += 1
  skill.recent = latest(@recent + [outcome], remembered_tests)
  skill
}

fn Skill.after_hit(self) -> Skill {
  hits = min(@hits + 1, hits_to_fade)
  if hits == hits_to_fade and @level > faint {
    return Skill { ..self, level: @level - 1, hits: 0, misses: 0 }
  }

  Skill { ..self, hits, misses: 0 }
}

fn Skill.after_miss(self) -> Skill {
  if @misses + 1 < misses_to_restore { return Skill { ..self, hits: 0, misses: @misses + 1 } }
  Skill { ..self, level: min(@level + 1, obvious), hits: 0, misses: 0 }
}

// How many of the recent tests were passed, if they're marked as a test of `sign` would be.
pub fn Skill.passes(self, sign: Sign) -> Int { @recent.count(outcome => outcome.reads(sign)) }

pub fn latest<T: Copy + Owned>(items: [T], count: Size) -> List<T> {
  items[max(items.size - count, 0)..]
}

pub data Skills {
  short_step: Skill = Skill {},
  brief_stance: Skill = Skill {},
  head_nod: Skill = Skill {},
  arched_back: Skill = Skill {},
}

pub Skills is Json

pub fn Skills.at(self, sign: Sign) -> edit Skill {
  match sign {
    :short_step => @short_step
    :brief_stance => @brief_stance
    :head_nod => @head_nod
    :arched_back => @arched_back
  }
}

pub const tests_to_compare = 2

// Someone leans on a sign if they do far better with it than with some sign that locates a leg.
// Far better is by half of the tests, and both signs are marked in the same way.
pub fn Skills.lean_on(self, sign: Sign) -> Bool {
  // Nobody is said to lean on a sign that they've hardly met, or have never read.
  claim if result { @at(sign).recent.size >= 2 and @at(sign).passes(sign) > 0 }

  Sign.all.any(other => other.locates and is_far_better(@at(sign), @at(other), sign))
}

fn is_far_better(skill: Skill, other: Skill, marked_as: Sign) -> Bool {
  (tests, other_tests) = (skill.recent.size, other.recent.size)
  if tests < tests_to_compare or other_tests < tests_to_compare { return false }

  // Doing worse at a fainter sign shows only that it's fainter.
  if other.level < skill.level { return false }
  lead = skill.passes(marked_as) * other_tests - other.passes(marked_as) * tests
  2 * lead >= tests * other_tests
}

pub const leaning_penalty = 2

// How strongly a sign shows on a cow who has them all.
pub fn Skills.level_in_a_mix(self, sign: Sign) -> Level {
  claim result <= @at(sign).level
  claim (result < @at(sign).level) == (@lean_on(sign) and @at(sign).level > faint)

  level = @at(sign).level
  if @lean_on(sign) { max(level - leaning_penalty, faint) } else { level }
}

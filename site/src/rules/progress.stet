// Everything that's remembered about a learner. What a herd check does to it is in check_life.stet.
import json { Json }
import ./check { CalledCow, Check, Turn }
import ./deal { Cow }
import ./herd { Herd }
import ./legs { Answer, Verdict, judge }
import ./score { Score }
import ./signs { Sign }
import ./skill { Skill, Skills, latest, outcome_of }

part check_life

pub const remembered_calls = 20
pub const remembered_checks = 10

pub data Call { truth: Answer, called: Answer }
pub Call is Json

pub fn Call.verdict(self) -> Verdict { judge(@truth, @called) }

pub data PastCheck { finished: Moment, score: Score }
pub PastCheck is Json

// `tally` counts every call ever made, and `recent` has the last few, with the newest last.
// `check` is the latest herd check, finished or not. It's saved with the totals, so that its last
// call and the counting of all twenty are one save. `past_checks` has the newest last, and
// `cows_checked` is how many of the tally's calls came from checks.
pub data Progress {
  skills: Skills = Skills {},
  tally: Map<Call, Size> = Map(),
  recent: List<Call> = [],
  correct_on_first_pass: Size = 0,
  check: Check? = none,
  past_checks: List<PastCheck> = [],
  cows_checked: Size = 0,

  // This record took the place of one that couldn't be read, and no call has been saved since.
  owes_notice: Bool = false,
}

pub Progress is Json

pub fn Progress.times(self, call: Call) -> Int { @tally.get(call) else 0 }

pub fn Progress.cows_seen(self) -> Int { @tally.values().sum() }

pub fn Progress.cows_drilled(self) -> Int { @cows_seen() - @cows_checked }

pub fn Progress.total(self, verdict: Verdict) -> Int {
  claim result
    == @tally.keys().sum(call => if call.verdict() == verdict { @times(call) } else { 0 })

  var total = 0
  for call, times in @tally {
    if call.verdict() == verdict { total += times }
  }

  total
}

// How often one of these was called for the other, either way round.
pub fn Progress.mix_ups(self, one: Answer, other: Answer) -> Int {
  @times(Call { truth: one, called: other }) + @times(Call { truth: other, called: one })
}

pub fn Progress.record(edit self, cow: Cow, called: Answer, is_first_look: Bool) {
  // The call is counted once, under what she really was and what was said.
  spec made = Call { truth: cow.condition.answer(), called }
  claim every call: Call {
    @times(call) == old @times(call) + if call == made { 1 } else { 0 }
  }

  claim @cows_seen() == old @cows_seen() + 1
  claim @check == old @check and @past_checks == old @past_checks
  claim @cows_drilled() == old @cows_drilled() + 1
  claim @correct_on_first_pass
    == old @correct_on_first_pass + if is_first_look and made.truth == called { 1 } else { 0 }

  // Only a test of a sign makes that sign fainter.
  claim every sign: Sign {
    cow.tested == sign or @skills.at(sign).level >= old @skills.at(sign).level
  }

  // After a second look, no sign is faded or mastered, or brought any nearer to either.
  claim is_first_look or every sign: Sign {
    (was, now) = (old @skills.at(sign), @skills.at(sign))
    now.level >= was.level and now.hits <= was.hits and (was.is_mastered() or not now.is_mastered())
  }

  // A test at the sign's present level is marked by the call that was made.
  claim if cow.tested is some(sign)
      and cow.condition.signs().strength(sign) == old @skills.at(sign).level
      and cow.condition != :sound {
    @skills.at(sign)
      == (old @skills.at(sign)).after_test(sign, outcome_of(made.verdict()), is_first_look)
  }

  // A miss ends a sign's mastery, and it's back on mixed cows at once. It's faint there, since the
  // hit that mastered it ended any run of misses.
  claim every sign: Sign {
    skill = old @skills.at(sign)
    fails_its_test = cow.tested == sign
      and cow.condition.signs().strength(sign) == 1
      and not outcome_of(made.verdict()).reads(sign)
    is_a_miss = fails_its_test or (sign == :arched_back and made.verdict() == :false_alarm)
    if skill.is_mastered() and skill.misses == 0 and is_a_miss {
      not @skills.at(sign).is_mastered() and @skills.level_in_a_mix(sign) == 1
    }
  }

  // Nothing else touches a skill, except that a false alarm is a miss in the arch's run.
  claim every sign: Sign {
    skill = old @skills.at(sign)
    is_a_test = cow.tested == sign and cow.condition.signs().strength(sign) == skill.level
    is_a_miss = sign == :arched_back and made.truth == :sound and called != :sound
    (level, misses) = if skill.misses == 1 {
      (min(skill.level + 1, 5), 0)
    } else {
      (skill.level, 1)
    }

    is_a_test
      or @skills.at(sign)
        == if is_a_miss { Skill { ..skill, level, hits: 0, misses } } else { skill }
  }

  // Every test that's called ends its sign's wait, whatever else it counts for.
  claim @skills.waits
    == if cow.tested is some(sign) {
      (old @skills.waits).after_test(sign)
    } else {
      old @skills.waits
    }

  call = Call { truth: cow.condition.answer(), called }
  @count(call, is_first_look)
  @owes_notice = false

  // Any leg passes a test of the arch, so someone who calls every cow lame never fails one. The
  // sound cows are what show that he can't read it.
  if call.verdict() == :false_alarm { @skills.arched_back.count_a_miss() }

  sign = cow.tested else return
  @skills.waits = @skills.waits.after_test(sign)
  edit skill = @skills.at(sign)

  // Another tab may have changed the level since she was dealt, and then she's no test of it.
  if cow.condition.signs().strength(sign) == skill.level {
    skill = skill.after_test(sign, outcome_of(call.verdict()), is_first_look)
  }
}

fn Progress.count(edit self, call: Call, is_first_look: Bool) {
  @tally.get_or_insert(call, 0) += 1
  @recent = latest(@recent + [call], remembered_calls)
  if is_first_look and call.verdict() == :correct { @correct_on_first_pass += 1 }
}

// The kind of mistake that's been made most often lately, if any has been made more than once.
pub fn Progress.habit(self) -> Verdict? {
  Verdict.all
    .filter(verdict => verdict != :correct and @lately(verdict) >= 2)
    .max_by(verdict => @lately(verdict))
}

pub fn Progress.lately(self, verdict: Verdict) -> Int {
  @recent.count(call => call.verdict() == verdict)
}

// Everything that's remembered about a learner. What a herd check does to it is in check_life.stet.
import json { Json }
import ./check { CalledCow, Check, Turn }
import ./deal { Cow }
import ./herd { Herd }
import ./legs { Answer, Verdict, judge }
import ./lists { latest }
import ./marking { skills_after }
import ./score { Score }
import ./skills { Skills }

part check_life

pub const remembered_calls = 20
pub const remembered_checks = 10

pub data Call { truth: Answer, called: Answer }
pub Call is Json

pub fn Call.verdict(self) -> Verdict { judge(@truth, @called) }

pub data PastCheck { finished: Moment, score: Score }
pub PastCheck is Json

// `tally` counts every call ever made, and `recent` has the last few, with the newest last.
// `check` is the latest herd check, finished or not. It's saved with the totals, so that its last
// call and the counting of all twenty are one save. `past_checks` has the newest last, and
// `cows_checked` is how many of the tally's calls came from checks.
pub data Progress {
  skills: Skills = Skills {},
  tally: Map<Call, Size> = Map(),
  recent: List<Call> = [],
  correct_on_first_pass: Size = 0,
  check: Check? = none,
  past_checks: List<PastCheck> = [],
  cows_checked: Size = 0,

  // This record took the place of one that couldn't be read, and no call has been saved since.
  owes_notice: Bool = false,
}

pub Progress is Json

pub fn Progress.times(self, call: Call) -> Int { @tally.get(call) else 0 }

pub fn Progress.cows_seen(self) -> Int { @tally.values().sum() }

pub fn Progress.cows_drilled(self) -> Int { @cows_seen() - @cows_checked }

pub fn Progress.total(self, verdict: Verdict) -> Int {
  claim result
    == @tally.keys().sum(call => if call.verdict() == verdict { @times(call) } else { 0 })

  var total = 0
  for call, times in @tally {
    if call.verdict() == verdict { total += times }
  }

  total
}

// How often one of these was called for the other, either way round.
pub fn Progress.mix_ups(self, one: Answer, other: Answer) -> Int {
  @times(Call { truth: one, called: other }) + @times(Call { truth: other, called: one })
}

// Records a call in the drill.
pub fn Progress.record(edit self, cow: Cow, called: Answer, is_first_look: Bool) {
  // The call is counted once, under what she really was and what was said.
  spec made = Call { truth: cow.condition.answer(), called }
  claim every call: Call {
    @times(call) == old @times(call) + if call == made { 1 } else { 0 }
  }

  claim @cows_seen() == old @cows_seen() + 1
  claim @check == old @check and @past_checks == old @past_checks
  claim @cows_drilled() == old @cows_drilled() + 1
  claim @correct_on_first_pass
    == old @correct_on_first_pass + if is_first_look and made.truth == called { 1 } else { 0 }
  claim @skills == skills_after(old @skills, cow, called, is_first_look)

  @count(Call { truth: cow.condition.answer(), called }, is_first_look)
  @skills = skills_after(@skills, cow, called, is_first_look)
  @owes_notice = false
}

fn Progress.count(edit self, call: Call, is_first_look: Bool) {
  @tally.get_or_insert(call, 0) += 1
  @recent = latest(@recent + [call], remembered_calls)
  if is_first_look and call.verdict() == :correct { @correct_on_first_pass += 1 }
}

// The kind of mistake that's been made most often lately, if any has been made more than once.
pub fn Progress.habit(self) -> Verdict? {
  Verdict.all
    .filter(verdict => verdict != :correct and @lately(verdict) >= 2)
    .max_by(verdict => @lately(verdict))
}

pub fn Progress.lately(self, verdict: Verdict) -> Int {
  @recent.count(call => call.verdict() == verdict)
}

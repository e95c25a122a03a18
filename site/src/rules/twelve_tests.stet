// Any twelve tests in a row include every sign. The page doesn't run this. It deals and records as
// round.stet does, so that a claim can be about a whole spell of cows.
import ./deal { Cow, Dice }
import ./legs { Answer }
import ./progress { Progress }
import ./signs { Sign }
import ./waits { Waits, overdue }

// One cow of the drill: her dice, what he called her, and how he looked.
pub data Play { dice: Dice, called: Answer, is_first_look: Bool }

// How many tests he calls before the first of this sign, or in all if that never comes. It starts
// from any record, and with any cow in the lane, since another tab may have saved since she set
// off.
pub fn tests_before(sign: Sign, take progress: Progress, in_the_lane: Cow, plays: [Play]) -> Int {
  claim result < 12

  var tests = 0
  for index, play in plays {
    invariant index > 0 or tests == 0
    invariant tests + most_before(progress.skills.waits, sign) < 12

    cow = if index == 0 {
      in_the_lane
    } else {
      deal.deal(progress.skills, progress.cows_drilled(), play.dice)
    }

    if cow.tested == sign { return tests }
    progress.record(cow, play.called, play.is_first_look)
    if cow.tested is not none { tests += 1 }
  }

  tests
}

// The most tests of other signs that can come before this one's. Any may until it's overdue, and
// then only those that have waited as long. That's two at most, once one has just been tested.
spec fn most_before(waits: Waits, sign: Sign) -> Int {
  ahead = is_ahead(waits, :short_step, sign)
    + is_ahead(waits, :brief_stance, sign)
    + is_ahead(waits, :head_nod, sign)
    + is_ahead(waits, :arched_back, sign)
  if waits.at(sign) < overdue { overdue - waits.at(sign) + min(ahead, 2) } else { ahead }
}

spec fn is_ahead(waits: Waits, other: Sign, sign: Sign) -> Int {
  if other != sign and waits.at(other) >= waits.at(sign) { 1 } else { 0 }
}

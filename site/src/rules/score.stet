// What a finished check comes to: its figures, its trim list and the lame cows that were missed.
import json { Json }
import ./check { CalledCow }
import ./legs { Answer, Verdict, judge }
import ./signs { Strength, faint, obvious }
import ./skill { Level }

// So many cows, out of so many.
pub data Share { count: Size = 0, among: Size = 0 }
pub Share is Json

// `caught_by_strength` runs from faint to obvious.
pub data Score {
  caught: Share,
  correct_legs: Share,
  false_alarms: Share,
  caught_by_strength: List<Share> where it.size == obvious,
}

// Saved records have the name that this figure had first.
pub Score is Json { correct_legs as "right_legs" }

pub fn truth(one: CalledCow) -> Answer { one.cow.condition.answer() }
pub fn verdict(one: CalledCow) -> Verdict { judge(truth(one), one.called) }

fn is_lame(one: CalledCow) -> Bool { truth(one) != :sound }
fn is_called_lame(one: CalledCow) -> Bool { one.called != :sound }
fn strength(one: CalledCow) -> Strength { one.cow.condition.signs().strongest() }

fn share_called_lame(cows: [CalledCow]) -> Share {
  Share { count: cows.count(is_called_lame), among: cows.size }
}

// A sound cow has no strength, so these are all lame.
fn caught_among(cows: [CalledCow], level: Level) -> Share {
  claim result.among == cows.count(one => is_lame_at(one, level))
  claim result.count == cows.count(one => is_lame_at(one, level) and one.called != :sound)

  share_called_lame(cows.filter(one => strength(one) == level))
}

spec fn is_lame_at(one: CalledCow, level: Level) -> Bool {
  one.cow.condition is :lame(_, shown) and shown.strongest() == level
}

pub fn score(cows: [CalledCow]) -> Score {
  // A lame cow is caught by calling any leg.
  claim result.caught.among == cows.count(one => one.cow.condition != :sound)
  claim result.caught.count
    == cows.count(one => verdict(one) is not :missed | :false_alarm and one.called != :sound)
  claim result.correct_legs.among == result.caught.count
  claim result.correct_legs.count
    == cows.count(one => one.cow.condition is :lame(leg, _) and one.called == :sore(leg))
  claim result.false_alarms.among == cows.size - result.caught.among
  claim result.false_alarms.count == cows.count(one => verdict(one) == :false_alarm)
  claim every level: Level {
    result.caught_by_strength[level - 1] == caught_among(cows, level)
  }

  lame = cows.filter(is_lame)
  caught = lame.filter(is_called_lame)
  Score {
    caught: share_called_lame(lame),
    correct_legs: Share {
      count: caught.count(one => one.called == truth(one)),
      among: caught.size,
    },
    false_alarms: share_called_lame(cows.filter(one => not is_lame(one))),
    caught_by_strength: List.filled_by(obvious, index => caught_among(cows, faint + index)),
  }
}

pub fn caught_at(scores: [Score], level: Level) -> Share {
  shares = scores.map(one => one.caught_by_strength[level - faint])
  Share { count: shares.sum(share => share.count), among: shares.sum(share => share.among) }
}

pub fn trim_list(cows: [CalledCow]) -> List<CalledCow> {
  claim result == cows.filter(one => one.called is :sore(_))

  cows.filter(is_called_lame)
}

pub fn missed(cows: [CalledCow]) -> List<CalledCow> {
  claim result == cows.filter(one => verdict(one) == :missed)

  cows.filter(one => is_lame(one) and not is_called_lame(one))
}

// No lame cow is left off both lists.
pub proof fn every_lame_cow_is_listed(cows: [CalledCow]) {
  claim every one in cows {
    one.cow.condition == :sound or trim_list(cows).has(one) or missed(cows).has(one)
  }
}

// The life of a herd check in a learner's record, from its start to its report.
part of progress

// A report stays until another check takes its place. `id` is that of the check that it's on.
pub type CheckState = no_check | under_way(Turn) | report(id: Text, cows: List<CalledCow>)

pub fn Progress.check_state(self) -> CheckState {
  claim match result {
    :no_check => @check is none
    :under_way(turn) => @check?.is_finished() == false and @check?.turn() == turn
    :report(id, cows) =>
      @check?.is_finished() == true and @check?.id == id and @check?.results() == cows
  }

  check = @check else return :no_check
  if check.turn() is some(turn) { return :under_way(turn) }
  :report(check.id, check.results() else panic("a check with no turn left has its results"))
}

// If there was a report, it's still there.
spec fn keeps_any_report(was: Progress, now: Progress) -> Bool {
  was.check?.is_finished() != true or now.check == was.check
}

// Any check or report that's there is kept, since it may be another tab's.
pub fn Progress.start_check(edit self, id: Str, take herd: Herd) {
  // The herd is the one that was dealt, whatever is in the record, and nothing else changes.
  claim @check == if old @check is none { some(Check(id, herd)) } else { old @check }
  claim identical(self, Progress { ..old self, check: @check })
  claim keeps_any_report(old self, self)

  if @check_state() is :no_check { @check = Check(id, herd) }
}

// `report` is the id of the finished check whose report he has agreed to lose. While he was being
// asked, another tab may have begun or finished a new one.
pub fn Progress.replace_report(edit self, report: Str, id: Str, take herd: Herd) {
  spec is_that_report = old @check?.id == report and old @check?.is_finished() == true
  claim @check == if is_that_report { some(Check(id, herd)) } else { old @check }
  claim identical(self, Progress { ..old self, check: @check })

  if @check_state() is :report(shown, _) and shown == report { @check = Check(id, herd) }
}

pub fn Progress.send_in(edit self, turn: Turn) -> Bool {
  claim result == (old @check?.turn() == turn and old @check?.is_sent_in == false)
  claim if result {
    @check?.turn() == turn and @check?.is_sent_in == true
  } else {
    @check == old @check
  }

  claim identical(self, Progress { ..old self, check: @check })
  claim keeps_any_report(old self, self)

  if edit @check is some(check) { check.send_in(turn) } else { false }
}

pub fn Progress.call_in_check(edit self, turn: Turn, called: Answer, now: Moment) {
  // A check never changes a sign, or uses up the drill's first cows.
  claim @skills == old @skills and @cows_drilled() == old @cows_drilled()
  claim keeps_any_report(old self, self)

  // A call that isn't for the cow who awaits one changes nothing. So nor does any call once the
  // check is finished, which is why it can't be counted twice.
  spec is_taken = old @check?.turn() == turn and old @check?.is_sent_in == true
  claim if not is_taken { identical(self, old self) }
  claim if is_taken {
    @check?.calls == some((old @check?.calls else []) + [called])
  }

  // Nothing is counted before the twentieth call, and then all twenty are, as first looks.
  spec finishes = is_taken and turn.number == 20
  claim if not finishes {
    identical(self, Progress { ..old self, check: @check, owes_notice: @owes_notice })
  }

  claim if finishes {
    @check is some(check)
      and check.is_finished()
      and check.results() is some(cows)
      and has_counted(old self, self, cows, now)
  }

  if edit @check is some(check) and check.call(turn, called) {
    results = check.results()
    @owes_notice = false
    if results is some(cows) { @count_check(cows, now) }
  }
}

spec fn tallied(progress: Progress) -> Int { progress.tally.values().sum() }

spec fn call_on(one: CalledCow) -> Call {
  Call { truth: one.cow.condition.answer(), called: one.called }
}

spec fn has_counted(was: Progress, now: Progress, cows: [CalledCow], finished: Moment) -> Bool {
  kept = was.past_checks[max(was.past_checks.size - 9, 0)..]
  tallied(now) == tallied(was) + 20
    and (every call: Call {
      now.times(call) == was.times(call) + cows.count(one => call_on(one) == call)
    })
    and now.correct_on_first_pass
      == was.correct_on_first_pass + cows.count(one => call_on(one).truth == one.called)
    and now.recent.size == 20
    and (every index, one in cows { now.recent[index] == call_on(one) })
    and now.past_checks == kept + [PastCheck { finished, score: score.score(cows) }]
}

fn Progress.count_check(edit self, cows: [CalledCow], finished: Moment) {
  proved require cows.size == 20
  claim has_counted(old self, self, cows, finished)
  claim @skills == old @skills and @check == old @check and @cows_checked == old @cows_checked + 20

  for done, one in cows {
    invariant @skills == old @skills and @check == old @check
    invariant @past_checks == old @past_checks and @cows_checked == old @cows_checked
    invariant tallied(self) == tallied(old self) + done
    invariant every call: Call {
      @times(call) == old @times(call) + cows[..done].count(it => call_on(it) == call)
    }

    invariant @correct_on_first_pass
      == old @correct_on_first_pass + cows[..done].count(it => call_on(it).truth == it.called)
    invariant done <= @recent.size and (done == 0 or @recent.size <= 20)
    invariant every index in 0..done {
      @recent[@recent.size - done + index] == call_on(cows[index])
    }

    @count(Call { truth: score.truth(one), called: one.called }, true)
  }

  @cows_checked += cows.size
  past = PastCheck { finished, score: score.score(cows) }
  @past_checks = latest(@past_checks + [past], remembered_checks)
}

// While he was being asked, another tab may have finished that check or begun a new one.
pub fn Progress.give_up(edit self, id: Str) {
  claim @check == if old @check?.turn()?.check == id { none } else { old @check }
  claim identical(self, Progress { ..old self, check: @check })
  claim keeps_any_report(old self, self)

  if @check_state() is :under_way(turn) and turn.check == id { @check = none }
}

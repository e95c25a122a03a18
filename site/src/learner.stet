// The learner's progress, which is kept in the browser and shared by its tabs.
import storage
import ./rules/check { Turn }
import ./rules/deal { Cow }
import ./rules/herd { Herd }
import ./rules/legs { Answer }
import ./rules/progress { Progress }
import ./rules/skills { Skills }

live saved = storage.slot("progress", Progress {})

pub live progress = @saved.value

// What was saved couldn't be read, so `progress` has started afresh. The next save sets that text
// aside, but this stays true until a call is saved.
pub live was_unreadable = @saved.is_unreadable or @progress.owes_notice

// The learner's skills on either side of one call.
pub data Change { before: Skills, after: Skills }

pub fn record(cow: Cow, called: Answer, is_first_look: Bool) -> Change {
  @saved.change(it => {
    before = copy it.skills
    it.record(cow, called, is_first_look)
    Change { before, after: it.skills }
  })
}

// The first save replaces an unreadable text, so the record itself has to remember that the notice
// is owed. Once a page has started afresh, only this save can come before a call, since the others
// need a check to act on.
pub fn start_check(id: Str, herd: Herd) {
  is_afresh = @saved.is_unreadable
  @saved.change(it => {
    it.start_check(id, herd)
    if is_afresh { it.owes_notice = true }
  })
}

pub fn replace_report(report: Str, id: Str, herd: Herd) {
  @saved.change(it => it.replace_report(report, id, herd))
}

pub fn send_in(turn: Turn) -> Bool { @saved.change(it => it.send_in(turn)) }

pub fn call_in_check(turn: Turn, called: Answer, now: Moment) {
  @saved.change(it => it.call_in_check(turn, called, now))
}

pub fn give_up(id: Str) { @saved.change(it => it.give_up(id)) }

pub fn forget() { @saved.set(Progress {}) }

// This tab's part in a herd check. The check itself is in the learner's record, which tabs share.
import page
import ./chance { Chance }
import ./learner
import ./parts/playback { Playback }
import ./picture/lane { pass_strides, strides_before_a_call }
import ./rules/check { Turn }
import ./rules/legs { Answer }

// Only the tab that sent a cow in shows her, and only until it's reloaded. So no cow passes twice.
var sent_from_here: Turn? = none
var clock = Playback {}

pub live turn = learner.progress.turn()
pub live is_sent_in = learner.progress.check?.is_sent_in else false

// The cow who awaits her call, if this tab is the one that sent her in.
pub live shown_cow = if @sent_from_here == @turn {
  learner.progress.check?.awaiting()
} else {
  none
}

// A cow who was sent in from elsewhere has gone in.
pub live walked = if @shown_cow is not none {
  min(@clock.time, pass_strides)
} else if @is_sent_in {
  pass_strides
} else {
  0.0
}

pub live is_passing = @shown_cow is not none and @clock.time < pass_strides
pub live can_call = @is_sent_in and (@shown_cow is none or @clock.time >= strides_before_a_call)

pub fn start() {
  learner.start_check(page.uuid(), Chance.roll_herd())
  point_to_what_is_next()
}

pub fn replace_report(report: Str) {
  learner.replace_report(report, page.uuid(), Chance.roll_herd())
  point_to_what_is_next()
}

pub fn send_in() {
  next = @turn else return
  if not learner.send_in(next) { return }
  Window.scroll_to("herd-check")
  @sent_from_here = next
  @clock = Playback {}
}

// The key for the next cow does nothing at a report.
pub fn go_on() {
  if learner.progress.check is none { start() } else { send_in() }
}

pub fn call(called: Answer) {
  shown = @turn else return
  if not @can_call { return }
  learner.call_in_check(shown, called, Clock.now())
  point_to_what_is_next()
}

// A small window may have been scrolled away from the lane, or from the top of the report.
fn point_to_what_is_next() {
  if learner.progress.check is not none and not @is_sent_in {
    Window.focus(if @turn is none { "report" } else { "send-in" })
  }

  Window.scroll_to("herd-check")
}

// This view is here because only this file can lend out its clock.
pub view Ticker() {
  if @is_passing { <playback.Ticker playback={edit @clock}/> }
}

// This tab's part in a herd check. The check itself is in the learner's record, which tabs share.
import page
import ./chance { Chance }
import ./learner
import ./parts/playback { Playback }
import ./picture/lane { pass_strides, strides_before_a_call }
import ./rules/check { Turn }
import ./rules/legs { Answer }

// Only the tab that sent a cow in shows her, and only until it's reloaded. So no cow passes twice.
var sent_from_here: Turn? = none
var clock = Playback {}

pub live state = learner.progress.check_state()
pub live is_sent_in = learner.progress.check?.is_sent_in else false

// The cow who awaits her call, if this tab is the one that sent her in.
pub live shown_cow = if @state is :under_way(turn) and @sent_from_here == turn {
  learner.progress.check?.awaiting()
} else {
  none
}

// A cow who was sent in from elsewhere has gone in.
pub live walked = if @shown_cow is not none {
  min(@clock.time, pass_strides)
} else if @is_sent_in {
  pass_strides
} else {
  0.0
}

pub live is_passing = @shown_cow is not none and @clock.time < pass_strides
pub live can_call = @is_sent_in and (@shown_cow is none or @clock.time >= strides_before_a_call)

pub fn start() {
  learner.start_check(page.uuid(), Chance.roll_herd())
  point_to_what_is_next()
}

pub fn replace_report(report: Str) {
  learner.replace_report(report, page.uuid(), Chance.roll_herd())
  point_to_what_is_next()
}

pub fn send_in() {
  :under_way(next) = @state else return
  if not learner.send_in(next) { return }
  Window.scroll_to("herd-check")
  @sent_from_here = next
  @clock = Playback {}
}

// The key for the next cow does nothing at a report, so that a habit can't lose one.
pub fn go_on() {
  match @state {
    :no_check => start()
    :under_way(_) => send_in()
    :report(_, _) => {}
  }
}

pub fn call(called: Answer) {
  :under_way(shown) = @state else return
  if not @can_call { return }
  learner.call_in_check(shown, called, Clock.now())
  point_to_what_is_next()
}

// A small window may have been scrolled away from the lane, or from the top of the report.
fn point_to_what_is_next() {
  match @state {
    :no_check => {}
    :under_way(_) => if not @is_sent_in { Window.focus("send-in") }
    :report(_, _) => Window.focus("report")
  }

  Window.scroll_to("herd-check")
}

// This view is here because only this file can lend out its clock.
pub view Ticker() {
  if @is_passing { <playback.Ticker playback={edit @clock}/> }
}

// The state of the drill: which cow is in the lane, how far she has got, and what was said of her.
import ./learner { Change }
import ./parts/playback { Playback }
import ./parts/replay
import ./picture/lane { pass_strides }
import ./rules/deal { Cow }
import ./rules/legs { Answer, Heading }
import ./rules/look { Look }
import ./rules/signs { Condition }

// No call is taken until her front legs are out of the barn. That keeps the second half of a double
// click from answering for a cow that nobody has seen.
const strides_before_a_call = 0.75

const seeds = 1 << 48

pub data Review { cow: Cow, called: Answer, change: Change }
pub type Phase = welcome | watching(Cow) | reviewing(Review)

pub var phase = Phase.welcome
pub var heading = Heading.rightward
pub var clock = playback.unasked()
pub var passes = 0

pub live has_gone_in = @phase is :watching(_) and @clock.time >= pass_strides
pub live can_call = @phase is :watching(_) and (@passes > 1 or @clock.time >= strides_before_a_call)

pub fn send_next_cow() {
  if @phase is :watching(_) { return }
  dice = deal.roll(Random.below(seeds), Random.below(seeds))
  cow = deal.deal(learner.progress.skills, learner.progress.cows_seen(), dice)
  @heading = cow.heading
  @phase = :watching(cow)
  @clock = Playback {}
  @passes = 1

  // A small window may have been scrolled down to the last cow's chart.
  Window.scroll_to("drill")
}

pub fn walk_her_back() {
  if not @has_gone_in { return }
  @heading = @heading.reversed()
  @clock = Playback {}
  @passes += 1
}

pub fn toggle_pause() { @clock.is_playing = not @clock.is_playing }

pub fn call(called: Answer) {
  if not @can_call { return }
  :watching(cow) = @phase else return
  change = learner.record(cow, called, @passes == 1)
  @phase = :reviewing(Review { cow, called, change })
}

// Sends away any cow in the lane, since her signs were chosen for a record that has been erased.
pub fn leave() {
  @phase = :welcome
  @clock = playback.unasked()
}

// These views are here because only this file can lend out its clock and its heading.
pub view PlayButton() { <playback.PlayButton playback={edit @clock}/> }

pub view Replay(condition: Condition, look: Look) {
  <replay.Replay condition={condition} look={look} heading={edit @heading} playback={edit @clock}/>
}

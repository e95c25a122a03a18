// The state of the drill: which cow is in the lane, how far she has got, and what was said of her.
import ./chance { Chance }
import ./learner { Change }
import ./parts/playback { Playback }
import ./parts/replay
import ./picture/lane { pass_strides, strides_before_a_call }
import ./rules/deal { Cow }
import ./rules/legs { Answer, Heading }
import ./rules/look { Look }
import ./rules/signs { Condition }

pub data Review { cow: Cow, called: Answer, is_first_look: Bool, change: Change }
pub type Phase = welcome | watching(Cow) | reviewing(Review)

pub var phase = Phase.welcome
pub var heading = Heading.rightward
pub var clock = playback.unasked()
pub var passes = 0

// The first look ends when she's paused in the lane, or is walked back.
pub var is_first_look = true

pub live walked = min(@clock.time, pass_strides)
pub live has_gone_in = @phase is :watching(_) and @clock.time >= pass_strides
pub live can_call = @phase is :watching(_) and (@passes > 1 or @clock.time >= strides_before_a_call)

// No control stops her in the lane, or shows her again, without ending the first look.
tested claim if @phase is :watching(_) and @is_first_look {
  @passes == 1 and (@clock.is_playing or @has_gone_in)
}

pub fn send_next_cow() {
  // The dice are rolled once, and the cow that they give sets off just as she was dealt.
  claim Chance.roll.calls.size == if old @phase is :watching(_) { 0 } else { 1 }
  claim before deal.deal(_, _, dice) { last Chance.roll returned rolled and rolled == dice }
  claim if old @phase is not :watching(_) {
    last deal.deal returned cow
      and @phase == :watching(cow)
      and @heading == cow.heading
      and @clock == Playback {}
      and @passes == 1
      and @is_first_look
  }

  // Asking for the next cow doesn't undo a second look at this one.
  claim if old @phase is :watching(_) { @is_first_look == old @is_first_look }

  if @phase is :watching(_) { return }

  // A small window may have been scrolled down to the last cow's chart. This comes first
  // because a proof forgets what the vars hold when the window is called.
  Window.scroll_to("drill")

  cow = deal.deal(learner.progress.skills, learner.progress.cows_drilled(), Chance.roll())
  @heading = cow.heading
  @phase = :watching(cow)
  @clock = Playback {}
  @passes = 1
  @is_first_look = true
}

pub fn walk_her_back() {
  // It's the same cow, and each new pass shows her other side.
  claim @phase == old @phase and (@heading == old @heading) == (@passes == old @passes)
  claim @passes == old @passes + if old @has_gone_in { 1 } else { 0 }
  claim @is_first_look == (old @is_first_look and not old @has_gone_in)

  if not @has_gone_in { return }
  @heading = @heading.reversed()
  @clock = Playback {}
  @passes += 1
  @is_first_look = false
}

pub fn toggle_pause() {
  // Playing her on doesn't undo a pause, and once she's gone in there's nothing left to see.
  claim @clock.is_playing != old @clock.is_playing
  claim if @phase is :watching(_) {
    @is_first_look == (old @is_first_look and (@clock.is_playing or @clock.time >= pass_strides))
  }

  @clock.is_playing = not @clock.is_playing
  if @phase is :watching(_) and not @clock.is_playing and not @has_gone_in {
    @is_first_look = false
  }
}

pub fn call(called: Answer) {
  // The review is of the cow who was in the lane, and of this call.
  claim @phase == old @phase
    or (@phase is :reviewing(review)
      and old @phase == :watching(review.cow)
      and review.called == called
      and review.is_first_look == old @is_first_look)

  // A call that's made in time is taken, and no other is.
  claim (@phase != old @phase) == old @can_call

  if not @can_call { return }
  :watching(cow) = @phase else return
  was_first_look = @is_first_look
  change = learner.record(cow, called, was_first_look)
  @phase = :reviewing(Review { cow, called, is_first_look: was_first_look, change })
}

// Sends away any cow in the lane, since her signs were chosen for a record that has been erased.
pub fn leave() {
  @phase = :welcome
  @clock = playback.unasked()
}

// These views are here because only this file can lend out its clock and its heading.
pub view PlayButton() {
  <playback.PlayButton playback={edit @clock} on.toggle={toggle_pause()}/>
}

pub view Replay(condition: Condition, look: Look) {
  <replay.Replay condition={condition} look={look} heading={edit @heading} playback={edit @clock}/>
}

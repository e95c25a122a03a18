// The clock that a walk is played by, and its buttons.
import icons { Icon }
import ../rules/gait { stride_seconds }

const slow_motion = 1.0 / 3.0

// `time` is counted in strides.
pub data Playback { time: F64 = 0.0, is_playing: Bool = true, is_slow: Bool = false }

// A walk that nobody has asked to see begins paused for someone who prefers less motion.
pub fn unasked() -> Playback {
  Playback { is_playing: not Window.matches_media("(prefers-reduced-motion: reduce)") }
}

// Runs the clock for as long as it's drawn, so that no cow goes by while she's off the screen.
pub view Ticker(edit playback: Playback) {
  task play {
    run while @playback.is_playing

    var last_frame = await Window.next_frame()
    loop {
      now = await Window.next_frame()

      // A hidden tab gets no frames, so a long gap counts as a short one.
      seconds = min(now - last_frame, 100.0) / 1000.0
      last_frame = now
      @playback.time += seconds / stride_seconds * if @playback.is_slow { slow_motion } else { 1.0 }
    }
  }
}

pub view PlayButton(edit playback: Playback, on.toggle) {
  <Ticker playback={edit @playback}/>
  <button class="play" on.click={on.toggle()}>
    if @playback.is_playing {
      <Icon name={icons.pause}/>"Pause"
    } else {
      <Icon name={icons.play}/>"Play"
    }
  </button>
}

pub view SlowButton(edit playback: Playback) {
  <button aria-pressed={@playback.is_slow} on.click={@playback.is_slow = not @playback.is_slow}>
    <Icon name={icons.snail}/>"Slow motion"
  </button>
}

// The footfall chart: when each foot is on the ground, how far it steps, and what her head does.
import ../explanation { nod_words }
import ../picture/pose
import ../rules/gait { Footfall, Gait, beat, chart_ticks, sound_stance, sound_step, stride_ticks }
import ../rules/legs { Leg, Side }
import ./playback { Playback }

pub view Chart(gait: Gait, marked: Leg?, near: Side, edit playback: Playback) {
  // The thousandth keeps a time that was set by the slider from rounding down to the tick before.
  live ticks_walked = (@playback.time * F64(stride_ticks) + 0.001).floor().to_int_clamped()
  live tick = @ticks_walked.floor_mod(chart_ticks)
  live has_brief_stance = gait.footfalls.any(footfall => footfall.stance < sound_stance)

  // It stays within the two strides that she's in, so that the scenery doesn't jump.
  fn seek(to: Int) {
    @playback.time += F64(to - @tick) / F64(stride_ticks)
    @playback.is_playing = false
  }

  <section class="panel chart" aria-label="Footfall chart">
    <div class="line headings">
      <h2>"Footfalls"</h2>
      <span>
        "Two strides. A bar is a foot on the ground."
        if @has_brief_stance { " Dashes are a sound stance." }
      </span>
      <span>"Down for"</span>
      <span>"Step"</span>
    </div>
    for leg in Leg.all {
      <FootLine
        gait={gait}
        leg={leg}
        is_marked={marked == leg}
        is_near={leg.side == near}
        tick={@tick}
      />
    }
    <HeadLine gait={gait} tick={@tick}/>
    <div class="line">
      <span class="muted">"Drag to step"</span>
      <input
        type="range"
        aria-label="Moment in her walk"
        min="0"
        max={chart_ticks - 1}
        value={@tick}
        on.pointerdown={@playback.is_playing = false}
        on.input={seek(value)}
      />
    </div>
  </section>
}

view HeadLine(gait: Gait, tick: Int) {
  live points = head_trace(gait)

  <div class="line head">
    <span class="name">"Head"</span>
    <svg viewBox="0 -25 {chart_ticks} 50" preserveAspectRatio="none" aria-hidden="true">
      <path class="level" d="M 0 0 H {chart_ticks}"/>
      <polyline class="trace" class.nodding={gait.nod.lift != 0} points={@points}/>
      <path class="playhead" d="M {tick} -25 v 50"/>
    </svg>
    <div class="topline">
      <div>
        if gait.nod.lift == 0 { "Head steady" } else { "Head {nod_words(gait)}" }
      </div>
      <div>
        if gait.arch == 0 { "Back level" } else { "Back arched {gait.arch} cm" }
      </div>
    </div>
  </div>
}

fn head_trace(gait: Gait) -> Text {
  points = List.filled_by(chart_ticks + 1, tick => {
    "{tick},{(-pose.nod_lift(gait, F64(tick) / F64(stride_ticks))).to_fixed(1)}"
  })

  points.join(" ")
}

view FootLine(gait: Gait, leg: Leg, is_marked: Bool, is_near: Bool, tick: Int) {
  live footfall = gait.footfall(leg)
  live sound = Footfall { lands: beat(leg) }
  live step = gait.step(leg)

  <div
    class="line foot {leg.name}"
    class.marked={is_marked}
    class.planted={@footfall.is_down(tick)}
  >
    <span class="name">
      "{leg.label} "
      <small>
        if is_near { "near" } else { "far" }
      </small>
    </span>
    <svg viewBox="0 0 {chart_ticks} 10" preserveAspectRatio="none" aria-hidden="true">
      if @footfall.stance != @sound.stance {
        for i, span in @sound.spans() key i {
          <rect class="if-sound" x={span.from} y="2" width={span.to - span.from} height="6"/>
        }
      }
      <g>
        for i, span in @footfall.spans() key i {
          <rect class="stance" x={span.from} y="2" width={span.to - span.from} height="6"/>
        }
      </g>
      <path class="playhead" d="M {tick} 0 v 10"/>
    </svg>
    <span class="down" class.short={@footfall.stance < @sound.stance}>
      "{@footfall.seconds_down().to_fixed(2)} s"
    </span>
    <span class="step" class.short={@step < sound_step}>
      "{@step} cm" <span class="ruler" style.width="{@step}%"></span>
    </span>
  </div>
}

// A cow whose condition is no secret, walking without end above her footfall chart.
import icons { Icon }
import ../picture/lane { Lane }
import ../rules/gait { gait_of }
import ../rules/legs { Heading }
import ../rules/look { Look }
import ../rules/signs { Condition }
import ./chart { Chart }
import ./playback { PlayButton, Playback, SlowButton }

pub view Replay(condition: Condition, look: Look, edit heading: Heading, edit playback: Playback) {
  live walk = gait_of(condition)
  live sore = condition.answer().leg()

  <section class="stage" aria-label="The lane">
    <Lane
      gait={@walk}
      look={look}
      heading={@heading}
      time={@playback.time}
      marked={@sore}
      has_barns={false}
    />
    <div class="controls">
      <PlayButton
        playback={edit @playback}
        on.toggle={@playback.is_playing = not @playback.is_playing}
      />
      <SlowButton playback={edit @playback}/>
      <button on.click={@heading = @heading.reversed()}>
        <Icon name={icons.arrow_left_right}/>"Turn her round"
      </button>
      <p class="muted wide-only">"Her {@heading.near_side().name} side is toward you."</p>
    </div>
  </section>
  <Chart gait={@walk} marked={@sore} near={@heading.near_side()} playback={edit @playback}/>
}

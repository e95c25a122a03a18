// A cow to study at leisure.
import icons { Icon }
import ./parts/playback { PlayButton, SlowButton }
import ./picture/lane { Lane }
import ./rules/gait { gait_of }
import ./rules/legs { Heading }
import ./rules/look { Look }

const model = Look { name: "Clover", coat: :holstein, markings: 7 }

var heading = Heading.rightward
var clock = playback.unasked()

pub view Study() {
  <div class="workbench">
    <section class="stage" aria-label="The lane">
      <Lane
        gait={gait_of(:sound)}
        look={model}
        heading={@heading}
        time={@clock.time}
        marked={none}
        has_barns={false}
      />
      <div class="controls">
        <PlayButton playback={edit @clock}/>
        <SlowButton playback={edit @clock}/>
        <button on.click={@heading = @heading.reversed()}>
          <Icon name={icons.arrow_left_right}/>"Turn her round"
        </button>
        <p class="end muted">"Her {@heading.near_side().name} side is toward you."</p>
      </div>
    </section>
  </div>
}

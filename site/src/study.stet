// The study pen, where someone chooses a cow's sore leg and turns each of her signs up and down.
import ./lessons
import ./parts/pad { Pad }
import ./parts/playback
import ./parts/replay { Replay }
import ./rules/legs { Answer, Heading }
import ./rules/look { model }
import ./rules/signs { Limp, Sign, Signs, Strength, condition_of, obvious, strength_word }

var answer = Answer.sore(:right_hind)
var limp: Limp = Signs { short_step: 4, brief_stance: 4, head_nod: 4, arched_back: 4 }
var heading = Heading.rightward
var clock = playback.unasked()

// The sign that someone has just tried to take away, when she had no other to locate her leg.
var kept_sign: Sign? = none

live condition = condition_of(@answer, @limp)

fn adjust(sign: Sign, strength: Strength) {
  @limp = signs.adjusted(@limp, sign, strength)
  @kept_sign = if @limp.strength(sign) != strength { sign } else { none }
}

fn choose(picked: Answer) {
  @answer = picked
  @kept_sign = none
}

pub view Study() {
  <div class="workbench">
    <Replay condition={@condition} look={model} heading={edit @heading} playback={edit @clock}/>
    <aside class="panel">
      <h2>"Make your own limp"</h2>
      <Pad label="Her sore leg" truth={@answer} on.pick={choose(value)}/>
      for sign in Sign.all { <SignSlider sign={sign}/> }
    </aside>
  </div>
}

view SignSlider(sign: Sign) {
  live strength = @condition.signs().strength(sign)

  <label class="slider">
    <span><strong>{sign.label}</strong><output>{strength_word(@strength)}</output></span>
    <input
      type="range"
      aria-label={sign.label}
      aria-valuetext={strength_word(@strength)}
      min="0"
      max={obvious}
      disabled={@answer == :sound}
      value={@strength}
      on.input={adjust(sign, value)}
    />
    if @kept_sign == sign {
      <small class="kept" role="alert">
        "This is the only sign left that shows which leg is sore, so it stays. Choose Sound to cure her."
      </small>
    } else {
      <small>{lessons.what_to_watch(sign)}</small>
    }
  </label>
}

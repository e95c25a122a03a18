// The verdict on a call, and what the cow really was.
import icons { Icon }
import ../rules/legs { Answer, judge }

// `afterword` is a sentence to follow the one about her.
pub view VerdictHeading(
  name: Str,
  truth: Answer,
  called: Answer,
  afterword: Str? = none,
  ...hgroup,
) {
  live verdict = judge(truth, called)

  <hgroup class.correct={@verdict == :correct} ...>
    <h2>
      <Icon name={if @verdict == :correct { icons.circle_check } else { icons.circle_x }}/>
      {@verdict.label}
    </h2>
    <p>
      "{name} is "
      if truth is :sore(leg) { "lame on her " <strong>{leg.words()}</strong> } else { "sound" }
      if afterword is some(sentence) { ". {sentence}" } else { "." }
    </p>
  </hgroup>
}

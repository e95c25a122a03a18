// The five answers as buttons, laid out round a cow who's seen from above. She always faces up the
// screen here, so her left is on the left whichever way she's walking in the lane.
import icons { Icon }
import ../rules/legs { Answer, answers }

// `truth` is marked as the real state of her feet, and `called` as a right or a wrong call.
pub view Pad(
  label: Str,
  truth: Answer?,
  called: Answer? = none,
  is_locked: Bool = false,
  on.pick: Answer,
  hint: view(Answer) = view(_) {},
) {
  <div class="pad" role="group" aria-label={label}>
    <CowFromAbove/>
    for i, answer in answers key i {
      is_correct = called == answer and truth == answer
      is_mistake = called == answer and truth != answer
      is_missed_answer = called is not none and called != answer and truth == answer
      <button
        class="for-{answer.name()}"
        class.correct={is_correct}
        class.mistake={is_mistake}
        class.missed-answer={is_missed_answer}
        aria-label={answer.label()}
        aria-pressed={if truth is some(marked) { marked == answer }}
        disabled={is_locked}
        on.click={on.pick(answer)}
      >
        {answer.label()}
        hint(answer)
        if is_correct { <small><Icon name={icons.check}/>"your call"</small> }
        if is_mistake { <small><Icon name={icons.x}/>"your call"</small> }
        if is_missed_answer { <small>"the answer"</small> }
      </button>
    }
  </div>
}

view CowFromAbove() {
  <svg viewBox="-42 0 84 160" aria-hidden="true">
    <path class="legs" d="M -36 50 L -14 60 M 36 50 L 14 60 M -36 122 L -14 114 M 36 122 L 14 114"/>
    <path class="tail" d="M 0 136 q 5 9 -1 20"/>
    <path
      class="hide"
      d="M -8 30 C -9 44 -20 46 -20 62 C -30 84 -28 100 -22 112 C -24 132 -12 139 0 139 C 12 139 24 132 22 112 C 28 100 30 84 20 62 C 20 46 9 44 8 30 Z"
    />
    <path
      class="patch"
      d="M -14 68 q 12 -10 20 2 q 8 12 -4 18 q -20 6 -16 -20 M 2 106 q 14 -6 14 8 q 0 14 -12 12 q -12 -6 -2 -20"
    />
    <path class="patch" d="M -9 26 q -8 -4 -15 2 q 7 7 15 3 M 9 26 q 8 -4 15 2 q -7 7 -15 3"/>
    <path class="hide" d="M -7 9 C -12 22 -13 36 0 36 C 13 36 12 22 7 9 Z"/>
    <rect class="muzzle" x="-8" y="2" width="16" height="11" rx="5"/>
  </svg>
}

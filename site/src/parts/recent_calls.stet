// The last few calls, as a row of ticks and crosses with the newest last.
import icons { Icon }
import ../rules/progress { Progress }

pub view RecentCalls(progress: Progress) {
  <div class="recent">
    <p>
      "{progress.lately(:correct)} correct of your last {progress.recent.size.with_noun("cow", "cows")}"
    </p>
    <ol>
      for i, call in progress.recent key i {
        verdict = call.verdict()
        if verdict == :correct {
          <li class="correct" aria-label={verdict.label}><Icon name={icons.check}/></li>
        } else {
          <li tabindex="0" aria-label={verdict.label} data-tip={verdict.label}>
            <Icon name={icons.x}/>
          </li>
        }
      }
    </ol>
  </div>
}

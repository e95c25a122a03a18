// The drill: a cow goes by, the learner makes a call, and then sees what was there to see.
import icons { Icon }
import ./explanation
import ./keys
import ./learner
import ./lessons
import ./parts/findings { Findings }
import ./parts/level_meter { LevelMeter }
import ./parts/pad { Pad }
import ./parts/pass { Pass, PassProgress }
import ./parts/question { Question }
import ./parts/recent_calls { RecentCalls }
import ./parts/unread_notice { UnreadNotice }
import ./parts/verdict_heading { VerdictHeading }
import ./round { Review }
import ./rules/deal { Cow }
import ./rules/look { model }
import ./rules/signs { Sign }

pub view Drill() {
  <div id="drill" class="workbench" tabindex="-1">
    match round.phase {
      :welcome => {
        <round.Replay condition={:sound} look={model}/>
        <Welcome/>
      }
      :watching(cow) => {
        <Stage cow={cow}/>
        <Question
          title="Is she lame, and where?"
          subtitle="This is {cow.look.name} the {cow.look.coat.breed}."
          can_call={round.can_call}
          on.call={round.call(value)}
        >
          if not learner.progress.recent.is_empty() { <RecentCalls progress={learner.progress}/> }
        </Question>
        <Reminders/>
      }
      :reviewing(review) => {
        <round.Replay condition={review.cow.condition} look={review.cow.look}/>
        <Result review={review}/>
      }
    }
  </div>
}

view Welcome() {
  <aside class="panel welcome">
    <UnreadNotice/>
    <h2>"This is how a sound cow walks"</h2>
    <p>
      "Four even beats, a level back and a steady head. Each hind foot lands in the print of the front foot."
    </p>
    <p>
      "Now the herd will come by, one at a time. Each cow is sound or has one sore leg, and you have a few steps to say which."
    </p>
    <NextButton
      label={
        if learner.progress.cows_drilled() == 0 {
          "Send in the first cow"
        } else {
          "Send in the next cow"
        }
      }
    />
    <p class="muted">
      "Left and right are always the cow's own. The better you get at a sign, the subtler it becomes."
    </p>
  </aside>
}

view NextButton(label: Str, has_focus: Bool = false) {
  <button
    class="primary next"
    aria-label={label}
    autofocus={has_focus}
    aria-describedby={if has_focus { "verdict" }}
    on.click={round.send_next_cow()}
  >
    {label}<keys.Hint of={:next_cow}/>
  </button>
}

view Stage(cow: Cow) {
  <section class="stage" aria-label="The lane">
    <div class="scene">
      <Pass
        condition={cow.condition}
        look={cow.look}
        heading={round.heading}
        walked={round.walked}
      />
      if round.has_gone_in {
        <div class="lane-card gone-in">
          <h2>"{cow.look.name} has gone in"</h2>
          <p>"Make your call, or see her from the other side."</p>
          <button aria-label="Walk her back" on.click={round.walk_her_back()}>
            <Icon name={icons.undo_2}/>"Walk her back"<keys.Hint of={:walk_back}/>
          </button>
        </div>
      }
      <div role="status">
        if not round.is_first_look {
          <p class="practice">"Second look: this cow is now practice."</p>
        }
      </div>
    </div>
    <div class="controls">
      if not round.has_gone_in { <round.PlayButton/> }
      <PassProgress walked={round.walked}/>
      <p class="muted">"Pass {round.passes}"</p>
    </div>
  </section>
}

view Reminders() {
  <dl class="panel reminders" aria-label="What to watch for">
    for sign in Sign.all {
      <div>
        <dt>{sign.label}<LevelMeter skill={learner.progress.skills.at(sign)}/></dt>
        <dd class="muted">{lessons.what_to_watch(sign)}</dd>
      </div>
    }
  </dl>
}

view Result(review: Review) {
  live truth = review.cow.condition.answer()

  // The browser scrolls to the button that takes the focus, which can push the verdict out of view.
  task show_the_verdict { Window.scroll_into_view("verdict") }

  <aside class="panel">
    <VerdictHeading id="verdict" name={review.cow.look.name} truth={@truth} called={review.called}/>
    <Pad label="The answer" truth={@truth} called={review.called} is_locked={true} on.pick={}/>
    <NextButton label="Next cow" has_focus={true}/>
    <UnreadNotice/>
    <Reasons review={review}/>
  </aside>
}

view Reasons(review: Review) {
  live coaching = explanation.coaching(
    review.cow, review.called, review.is_first_look, review.change.before, review.change.after,
  )

  if explanation.correction(review.cow.condition, review.called, round.heading) is some(words) {
    <p class="correction">{words}</p>
  }
  <Findings condition={review.cow.condition}/>
  if @coaching is some(words) {
    <p class="tip coaching"><Icon name={icons.graduation_cap}/>{words}</p>
  }
}

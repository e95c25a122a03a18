// The learner's record: how each sign is coming along, and what gets mistaken for what.
import icons { Icon }
import widgets/dialog
import ./confusions { Confusions }
import ./learner
import ./parts/level_meter { LevelMeter }
import ./parts/recent_calls { RecentCalls }
import ./parts/unread_notice { UnreadNotice }
import ./past_checks { PastChecks }
import ./round
import ./rules/progress { Progress }
import ./rules/signs { Sign }
import ./rules/skills { Skills }

pub view Record(on.go_to_drill) {
  live progress = learner.progress

  <div class="record">
    <UnreadNotice/>
    if @progress.cows_seen() == 0 {
      <section class="panel nothing-yet">
        <h2>"No cows yet"</h2>
        <p>"Call a few, and this will show which signs you rely on and which legs you mix up."</p>
        if @progress.check_state() is :under_way(_) {
          <p class="muted">"The calls in your herd check will count when it's finished."</p>
        }
        <button class="primary" on.click={on.go_to_drill()}>"Go to the drill"</button>
      </section>
    } else {
      <Totals progress={@progress}/>
      <section class="panel">
        <h2>"One sign at a time"</h2>
        <p class="muted">
          "Some cows test a single sign. Read it three times in a row, without pausing her or walking her back, and it gets subtler. Miss it twice in a row and it comes back. Calling a sound cow lame in the drill is a miss on the arched back."
        </p>
        <div class="signs">
          for sign in Sign.all { <SignCard skills={@progress.skills} sign={sign}/> }
        </div>
      </section>
      <Confusions progress={@progress}/>
      if not @progress.past_checks.is_empty() { <PastChecks checks={@progress.past_checks}/> }
    }
    if @progress.cows_seen() > 0 or @progress.check_state() is not :no_check {
      <footer>
        <p class="muted">"Your record is kept in this browser only."</p>
        <button on.click={await start_over()}><Icon name={icons.rotate_ccw}/>"Start over"</button>
      </footer>
    }
  </div>
}

fn start_over() {
  is_sure = await dialog.confirm(
    "Erase your record?",
    detail: "Every sign goes back to obvious, your counts go back to zero, and every herd check is erased.",
    accept: "Erase it",
    is_destructive: true,
  )
  if not is_sure { return }
  learner.forget()
  round.leave()
}

view Totals(progress: Progress) {
  <section class="panel totals" aria-label="Totals">
    <dl class="stats">
      <div><dt>"Cows called"</dt><dd>{progress.cows_seen()}</dd></div>
      <div><dt>"Correct"</dt><dd>{progress.total(:correct)}</dd></div>
      <div><dt>"On the first pass"</dt><dd>{progress.correct_on_first_pass}</dd></div>
    </dl>
    <RecentCalls progress={progress}/>
  </section>
}

view SignCard(skills: Skills, sign: Sign) {
  live skill = skills.at(sign)

  <article class="sign {sign.name}" class.leaned-on={skills.lean_on(sign)}>
    <h3>{sign.label}</h3>
    <LevelMeter skill={@skill}/>
    <p class="muted">
      if @skill.recent.is_empty() {
        "Not tested yet."
      } else {
        "Passed {@skill.passes(sign)} of the last {@skill.recent.size.with_noun("test", "tests")}."
      }
    </p>
    if skills.lean_on(sign) or @skill.is_mastered() {
      <p class="treatment">
        if skills.lean_on(sign) { <strong>"You lean on this. "</strong> }
        {treatment_words(skills, sign)}
      </p>
    }
  </article>
}

fn treatment_words(skills: Skills, sign: Sign) -> Text {
  mixed_cows = "the drill's lame cows that aren't tests"
  match skills.treatment(sign) {
    :left_out => "You've mastered it, so it's left out of {mixed_cows}."
    :kept => "You've mastered all three signs that show which leg is sore. A lame cow always has one, so this is kept on {mixed_cows}."
    :at_its_level | :turned_down =>
      "It's only {signs.strength_word(skills.level_in_a_mix(sign))} on {mixed_cows}."
  }
}

// The herd check: twenty cows go by, once each, and nothing is said of them until all are called.
import widgets/dialog
import ./checking
import ./keys
import ./learner
import ./parts/pass { Pass, PassProgress }
import ./parts/question { Question }
import ./parts/unread_notice { UnreadNotice }
import ./picture/lane { EmptyLane }
import ./report { Report }
import ./rules/check { Turn }
import ./rules/herd { herd_size }

pub view HerdCheck() {
  <div id="herd-check" tabindex="-1">
    match checking.state {
      :under_way(turn) => {
        <div class="workbench">
          <Stage turn={turn}/>
          <Question
            title="Cow {turn.number} of {herd_size}"
            subtitle="Is she lame, and where?"
            can_call={checking.can_call}
            on.call={checking.call(value)}
          >
            <button class="give-up" on.click={await give_up(turn.check)}>"Give up"</button>
          </Question>
        </div>
      }
      :report(id, cows) => {
        <Report key={id} cows={cows} on.start_another={await start_another(id)}/>
      }
      :no_check => {
        <div class="workbench">
          <section class="stage" aria-label="The lane"><EmptyLane has_gone_in={false}/></section>
          <Introduction/>
        </div>
      }
    }
  </div>
}

view Introduction() {
  <aside class="panel welcome">
    <UnreadNotice/>
    <h2>"Check a whole herd"</h2>
    <p>
      "In the drill, four cows in five are lame. Here it's about one in four, so it matters how many sound cows you'd send for trimming."
    </p>
    <button class="primary next" aria-label="Start a check" on.click={checking.start()}>
      "Start a check"<keys.Hint of={:next_cow}/>
    </button>
    <p class="muted">
      "Each of {herd_size} cows passes once, with no pause and no walking back. You can't change a call, and you learn nothing until the last. Then you get your trim list."
    </p>
  </aside>
}

view Stage(turn: Turn) {
  <section class="stage" aria-label="The lane">
    <div class="scene">
      if checking.shown_cow is some(cow) {
        <Pass
          condition={cow.condition}
          look={cow.look}
          heading={cow.heading}
          walked={checking.walked}
        />
      } else {
        <EmptyLane has_gone_in={checking.is_sent_in}/>
      }
      if not checking.is_sent_in {
        <Waiting number={turn.number}/>
      } else if not checking.is_passing {
        <div class="lane-card gone-in">
          <h2>"Cow {turn.number} has gone in"</h2>
          <p>"Make your call."</p>
        </div>
      }
    </div>
    <div class="controls"><checking.Ticker/><PassProgress walked={checking.walked}/></div>
  </section>
}

// It's in the lane, clear of the answers, so that a double click on one doesn't send her in.
view Waiting(number: Int) {
  <div class="lane-card waiting">
    <h2>"Cow {number} is waiting"</h2>
    <p id="last-call">
      if learner.progress.check?.calls.last() is some(called) {
        "You called cow {number - 1} {called.label().lower_ascii()}."
      } else {
        "She passes only once."
      }
    </p>
    <button
      id="send-in"
      class="primary next"
      aria-label="Send her in"
      aria-describedby="last-call"
      on.click={checking.send_in()}
    >
      "Send her in"<keys.Hint of={:next_cow}/>
    </button>
  </div>
}

fn start_another(take report: Text) {
  is_sure = await dialog.confirm(
    "Start another check?",
    detail: "This report will be lost, with its trim list and replays. Its figures stay on Your record.",
    accept: "Start another",
    decline: "Keep the report",
    is_destructive: true,
  )
  if is_sure { checking.replace_report(report) }
}

fn give_up(take check: Text) {
  is_sure = await dialog.confirm(
    "Give up this check?",
    detail: "None of its calls will be recorded, and you won't be told the answers.",
    accept: "Give it up",
    decline: "Go on",
    is_destructive: true,
  )
  if is_sure { learner.give_up(check) }
}

// The page's frame.
import widgets/dialog
import widgets/tabs
import widgets/tooltips
import ./chance { Chance, RandomChance }
import ./checking
import ./drill { Drill }
import ./herd_check { HerdCheck }
import ./keys
import ./learner
import ./record { Record }
import ./round
import ./study { Study }

table Place | label: Str {
  drill     | "Drill"
  check     | "Herd check"
  study     | "Study pen"
  record    | "Your record"
}

with Chance = RandomChance {}

// No handler gets round the claims in round.stet.
claim never uses Chance.roll except [round.send_next_cow]
claim never uses learner.record except [round.call]

// Nor does any deal, send in or call a herd's cows, except through checking.stet.
claim never uses Chance.roll_herd except [checking.start, checking.replace_report]
claim never uses learner.send_in except [checking.send_in]
claim never uses learner.call_in_check except [checking.call]

// A record is erased, a check given up or a report replaced only when its learner has said so.
claim before learner.replace_report(_, _, _) { dialog.confirm returned true }
claim before learner.give_up(_) { dialog.confirm returned true }
claim before learner.forget() { dialog.confirm returned true }

var place = Place.drill

// Keys act only on the screen in view.
fn press(event: KeyEvent) {
  match @place {
    :drill => keys.press_in_drill(event)
    :check => keys.press_in_check(event)
    :study | :record => {}
  }
}

view Page() {
  <div class="page" on.keydown={press(event)}>
    <header>
      <h1>"Spotting the " <em>"Sore Foot"</em></h1>
      <tabs.Tabs
        id="places"
        aria-label="Sections"
        items={Place.all}
        selected={@place}
        on.select={@place = value}
      >
        view label(item) { {item.label} }
      </tabs.Tabs>
    </header>
    <main>
      <tabs.Panel id="places">
        match @place {
          :drill => <Drill/>
          :check => <HerdCheck/>
          :study => <Study/>
          :record => <Record on.go_to_drill={@place = :drill}/>
        }
      </tabs.Panel>
    </main>
    <dialog.ConfirmDialog/>
    <tooltips.Tooltips/>
  </div>
}

// The page's frame.
import widgets/dialog
import widgets/tabs
import widgets/tooltips
import ./chance { Chance, RandomChance }
import ./drill { Drill }
import ./keys
import ./learner
import ./record { Record }
import ./round
import ./study { Study }

table Place | label: Str {
  drill     | "Drill"
  study     | "Study pen"
  record    | "Your record"
}

with Chance = RandomChance {}

// No handler gets round the claims in round.stet.
claim never uses Chance.roll except [round.send_next_cow]
claim never uses learner.record except [round.call]

// A record is erased only when its learner has said so.
claim before learner.forget() { dialog.confirm returned true }

var place = Place.drill

view Page() {
  <div class="page" on.keydown={if @place == :drill { keys.press(event) }}>
    <header>
      <h1>"Spotting the " <em>"Sore Foot"</em></h1>
      <tabs.Tabs
        id="places"
        aria-label="Sections"
        items={Place.all}
        selected={@place}
        on.select={@place = value}
      >
        view label(item) { {item.label} }
      </tabs.Tabs>
    </header>
    <main>
      <tabs.Panel id="places">
        match @place {
          :drill => <Drill/>
          :study => <Study/>
          :record => <Record on.go_to_drill={@place = :drill}/>
        }
      </tabs.Panel>
    </main>
    <dialog.ConfirmDialog/>
    <tooltips.Tooltips/>
  </div>
}

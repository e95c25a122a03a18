import test_tabs { BrowserTab, css, wait }
import ../chance { Chance, LoadedDice, dice_for }
import ../helpers/browser { open_page }
import ../helpers/readings { cross_icon, tick_icon }
import ../helpers/sight { read }
import ../helpers/steps { send_in_afresh }

with test_tabs, Chance = LoadedDice {}

// The lines of the icon on this answer's button.
fn mark_on(tab: BrowserTab, answer: Answer) -> Text {
  path = ".for-{answer.name()} svg path"
  if tab.count(css(path)) == 0 { "" } else { read(tab, path, "d") }
}

test "a correct call's button has a tick, and a wrong one's has a cross, with the answer labelled" {
  set_time_limit(2m)
  tab = open_page()
  for truth in answers {
    for called in answers {
      send_in_afresh(tab, dice_for(truth))
      wait(1300ms)
      tab.click(called.label())
      for answer in answers {
        expect mark_on(tab, answer)
          == if answer != called { "" } else if called == truth { tick_icon } else { cross_icon }
        expect tab.has_text(answer.label(), "the answer") == (answer == truth and called != truth)
      }
    }
  }
}

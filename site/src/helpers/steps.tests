// What a learner does on the page. Those that choose a cow need `with Chance = LoadedDice {}`.
import test_tabs { BrowserTab, css, wait }
import ../chance { Chance, LoadedDice }
import ../keys { keys_for }
import ../rules/deal { Dice }
import ../rules/legs { Answer }
import ../rules/skills { Skills }
import ./browser { open_page, save }
import ./examples { past_warm_up }

with Chance = LoadedDice {}

// Sends the drill's next cow in, as these dice deal her.
pub fn send_in(tab: BrowserTab, dice: Dice) {
  Chance.dice = dice
  tab.click(css(".next"))
}

// The same, for a learner with these skills who's past the warm-up and forgets every earlier cow.
pub fn send_in_afresh(tab: BrowserTab, dice: Dice, skills: Skills = Skills {}) {
  save(tab, past_warm_up(skills))
  send_in(tab, dice)
}

// Sends in and calls the next few cows, by their keys, in the drill or in a check.
pub fn call_cows(tab: BrowserTab, calls: [Answer]) {
  for called in calls {
    tab.press("n")
    wait(1300ms)
    tab.press(keys_for(:call(called)))
  }
}

// Calls the next few cows of a check. A cow who's sent in from another tab has gone in, so this one
// needn't wait to call her.
pub fn call_at_once(tab: BrowserTab, calls: [Answer]) {
  sender = open_page(at: "Herd check")
  for called in calls {
    sender.press("n")
    tab.click(called.label())
  }

  sender.close()
}

// Starts a check from its screen, and makes these calls.
pub fn play_a_check(tab: BrowserTab, calls: [Answer]) {
  tab.click("Start a check")
  call_at_once(tab, calls)
}

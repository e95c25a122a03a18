// What's said of a cow in the drill, when another tab has changed his skills since she set off.
import test_tabs { BrowserTab, css, wait }
import ./chance { Chance, LoadedDice, dice_for }
import ./helpers/browser { open_page, save, saved }
import ./helpers/readings { coaching_shown }
import ./helpers/steps { send_in_afresh }
import ./rules/progress { Progress }
import ./rules/skill { Skill }
import ./rules/skills { Skills }

with test_tabs, Chance = LoadedDice {}

test "a test that another tab has overtaken says that it doesn't count" {
  (first, second) = (open_page(), open_page())
  skills = Skills { short_step: Skill { hits: 2 } }
  for tab in [first, second] {
    send_in_afresh(tab, dice_for(:sore(:left_hind), is_test: true), skills: skills)
  }

  wait(2s)
  for tab in [first, second] { tab.click("Left hind") }
  expect first.has_text(css(".coaching"), "it fades from obvious to clear")
  expect coaching_shown(second)
    == "She tested the short step alone. It changed strength in another tab, so she doesn't count toward it."
}

// Another tab saves these skills, while this one has a cow in the lane.
fn change_skills(tab: BrowserTab, skills: Skills) { save(tab, Progress { ..saved(tab), skills }) }

fn leaning_on_the_nod(level: Int) -> Skills {
  Skills {
    head_nod: Skill { level, recent: [:named, :named] },
    short_step: Skill { recent: [:overlooked, :overlooked] },
  }
}

test "a cow isn't said to have shown less of a sign that another tab has since brought back" {
  tab = open_page()
  send_in_afresh(tab, dice_for(:sore(:left_hind)), skills: Skills { head_nod: Skill { level: 3 } })
  wait(2s)
  change_skills(tab, leaning_on_the_nod(4))
  tab.click("Left hind")
  expect tab.is_visible("Head nod, moderate") and tab.count(css(".coaching")) == 0
}

test "a cow who showed less of a sign says so, even if another tab has since ended his leaning" {
  tab = open_page()
  send_in_afresh(tab, dice_for(:sore(:left_hind)), skills: leaning_on_the_nod(5))
  wait(2s)
  change_skills(tab, Skills {})
  tab.click("Left hind")
  expect tab.is_visible("Head nod, moderate")
  expect coaching_shown(tab) == "You were leaning on the head nod, so she showed you less of that."
}

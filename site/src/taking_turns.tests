// A sign that has had far more tests than the others still gets its turn on the page.
import test_tabs { BrowserTab, wait }
import ./chance { Chance, LoadedDice, dice_for }
import ./helpers/browser { open_page, saved }
import ./helpers/examples { example_calls, past_warm_up }
import ./helpers/readings { findings_shown }
import ./helpers/steps { play_a_check }
import ./rules/deal { Dice }
import ./rules/signs { Sign }
import ./rules/skill { Skill }
import ./rules/skills { Skills }
import ./rules/waits { Waits }

with test_tabs, Chance = LoadedDice {}

// A record as it was saved before waits were kept. Each sign has a level, hits and tests.
fn old_record(skills: [(Int, Int, Int)]) -> Text {
  fields = Sign.all.map(sign => {
    (level, hits, tests) = skills[Int(sign)]
    "\"{sign.name}\":\{\"level\":{level},\"hits\":{hits},\"misses\":0,\"tests\":{tests},\"recent\":[]}"
  })

  `{"skills":{`
    + fields.join(",")
    + `},"tally":[[{"truth":"sound","called":"sound"},170]],"recent":[],`
    + `"correct_on_first_pass":30,"check":null,"past_checks":[],"cows_checked":0,`
    + `"owes_notice":false}`
}

// Sends in a cow who's lame on her left hind, calls her, and returns the signs that she had.
fn findings_on_next(tab: BrowserTab, dice: Dice, called: Str) -> List<Text> {
  Chance.dice = dice
  tab.press("n")
  wait(1300ms)
  tab.click(called)
  findings_shown(tab)
}

const a_test = dice_for(:sore(:left_hind), is_test: true)

test "an old record opens as it was, and its most tested sign is in the next twelve tests" {
  set_time_limit(2m)
  tab = open_page(saved_text: old_record([(5, 0, 60), (5, 0, 10), (5, 0, 10), (5, 0, 10)]))
  expect Sign.all.map(sign => saved(tab).skills.at(sign))
    == [60, 10, 10, 10].map(tests => Skill { tests })

  dice = Dice { ..a_test, follows_run: each(false, true) }
  var shown = List<List<Text>>()
  for _ in 0..12 {
    shown.push(findings_on_next(tab, dice, "Left hind"))
    tab.reload()
  }

  expect shown.has(["Short step, obvious"]) and saved(tab).cows_seen() == 182
}

test "a mastered nod is in the next twelve tests, however many it's had, and a miss brings it back" {
  set_time_limit(2m)
  tab = open_page(saved_text: old_record([(3, 0, 14), (3, 0, 14), (1, 3, 40), (3, 0, 14)]))
  var tests = 1
  while findings_on_next(tab, a_test, "Sound") != ["Head nod, faint"] {
    tests += 1
    expect tests <= 12
  }

  expect findings_on_next(tab, dice_for(:sore(:left_hind)), "Left hind").has("Head nod, faint")
}

test "a check changes no sign's wait, so an overdue sign is still the drill's next test" {
  set_time_limit(2m)
  other = Skill { tests: 10 }
  skills = Skills {
    short_step: Skill { tests: 60 },
    brief_stance: other,
    head_nod: other,
    arched_back: other,
    waits: Waits { short_step: 9, brief_stance: 2, head_nod: 1, arched_back: 0 },
  }

  tab = open_page(at: "Herd check", record: past_warm_up(skills))
  play_a_check(tab, example_calls())
  expect saved(tab).past_checks.size == 1 and saved(tab).skills.waits == skills.waits
  tab.click("Drill")
  expect findings_on_next(tab, a_test, "Left hind") == ["Short step, obvious"]
}

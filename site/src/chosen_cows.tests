// Tests of the drill that choose its cows, so that two can be compared who differ in one thing.
import test_tabs { BrowserTab, css, wait }
import ./chance { Chance, LoadedDice, dice_for }
import ./helpers/browser { open_page, save, saved }
import ./helpers/examples { due_for_a_test, past_warm_up }
import ./helpers/onlooker { Sighting, onlooker_rate, watch_a_stride }
import ./helpers/sight { read }
import ./rules/deal { Dice }
import ./rules/legs { Answer, Heading, answers }
import ./rules/look { Coat, Look, names }
import ./rules/progress { Progress }
import ./rules/signs { Sign, Signs }
import ./rules/skill { Skill, Skills }

with test_tabs, Chance = LoadedDice {}

// Sends in a cow for a learner who's past the warm-up, and who forgets every earlier cow.
pub fn send_in(tab: BrowserTab, dice: Dice, skills: Skills = Skills {}) {
  save(tab, past_warm_up(skills))
  Chance.dice = dice
  tab.click(css(".next"))
}

// A small cow and a large one with this coat. Over all the coats, they reach both limits of size.
fn looks_with(coat: Coat) -> List<Look> {
  [88 + 2 * Int(coat), 110 - 2 * Int(coat)].map(size => Look {
    name: names[size - 88],
    coat,
    size,
    markings: size,
  })
}

fn appearance(tab: BrowserTab) -> List<Text> {
  patches = List.filled_by(tab.count(css(".cow .patch")), i => {
    read(tab, ".cow :nth-child({i + 1} of .patch)", "d")
  })

  [read(tab, ".cow", "class"), read(tab, ".cow", "transform")] + patches
}

test "a cow keeps the coat, size and heading that she was dealt, whatever is in her feet" {
  set_time_limit(3m)
  coat = each(Coat.all)
  tab = open_page()
  for look in looks_with(coat) {
    for heading in Heading.all {
      var seen = Set<List<Text>>()
      for answer in answers {
        send_in(tab, dice_for(answer, heading: heading, look: look, is_test: heading == :leftward))
        wait(1300ms)
        (drawn, scale) = (appearance(tab), F64(look.size) / 100.0)
        mirror = if heading == :leftward { "-" } else { "" }
        expect drawn[..2]
          == ["cow coat-{coat.name}", "scale({mirror}{scale} {scale}) translate(-28 0)"]
        seen.add(drawn + [tab.screen()])

        // The cow who's replayed is the one who was called.
        tab.click(answer.label())
        expect appearance(tab) == drawn and tab.texts(css("#verdict h2")) == ["Correct"]
      }

      expect seen.size == 1
    }
  }
}

// The shapes that her gait moves.
const moving_parts = ".prints, .limb, .hoof, .body, .head, .muscle, .crease, #hide > *"

// How this element and all that it holds are dressed and placed, apart from how she moves.
pub fn describe(tab: BrowserTab, selector: Str) -> List<Text> {
  moves = tab.count(css("{selector}:is({moving_parts})")) > 0
  attributes: List<Text> = if moves {
    ["class", "style"]
  } else {
    ["class", "style", "transform", "d"]
  }

  var lines: List<Text> = ["{selector}: {attributes.map(name => read(tab, selector, name))}"]
  for child in 1..=tab.count(css("{selector} > *")) {
    lines.append(describe(tab, "{selector} > :nth-child({child})"))
  }

  lines
}

test "until she's called, only her walk tells a lame cow from a sound one" {
  set_time_limit(3m)
  lame = each(dice_for(:sore(:left_front)), dice_for(:sore(:right_hind), is_test: true))
  is_paused = each(false, true)
  tab = open_page()
  var pages = List<List<Text>>()
  for dice in [dice_for(:sound), lame] {
    send_in(tab, dice)
    wait(5s)
    if is_paused { tab.press("p") }
    pages.push(describe(tab, "#drill"))
    tab.click("Sound")
  }

  expect pages[0].size > 300 and pages[0].size == pages[1].size
  for i, line in pages[0] { expect pages[1][i] == line }
}

test "a limp is drawn the same, whatever her coat and size" {
  set_time_limit(1m)
  tab = open_page()
  var poses = Set<List<Text>>()
  for look in Coat.all.flat_map(coat => looks_with(coat)) {
    send_in(tab, dice_for(:sore(:right_hind), look: look))

    // Her sore foot is down and her head is nodding.
    wait(1300ms)
    poses.add([read(tab, ".near .hind .hoof", "transform"), read(tab, ".cow .body", "d")])
    tab.click("Sound")
  }

  expect poses.size == 1
}

// Each list has what's to be seen at strengths 0 to 5. A stance is timed to the nearest frame, and
// every head bobs by 0.6 cm.
pub fn expect_to_show(seen: Sighting, shown: Signs) {
  expect seen.step.is_near([72.0, 65.0, 62.0, 58.0, 53.0, 47.0][shown.short_step], 0.1)
  expect seen.stance.is_near([68.0, 62.0, 59.0, 53.0, 47.0, 41.0][shown.brief_stance], 1.67)
  expect seen.nod.is_near([0.0, 4.0, 7.0, 11.0, 16.0, 22.0][shown.head_nod], 1.2)
  expect seen.back.is_near([140.25, 144.25, 146.25, 150.25, 153.25, 158.25][shown.arched_back], 0.1)
}

// The number in this part of the chart, or 0 if it has only words, such as "Head steady".
fn figure(tab: BrowserTab, selector: Str) -> F64 {
  [text] = tab.texts(css(".chart {selector}")) else panic("there's one {selector}")
  text.words().list().filter_map(word => word.to_float()).first() else 0.0
}

// A stride takes 1.5 s, and the middle of a level back is 140.25 cm high.
fn expect_the_chart_to_agree(tab: BrowserTab, seen: Sighting) {
  expect seen.step.is_near(figure(tab, ".marked .step"), 0.1)
  expect seen.stance.is_near(100.0 * figure(tab, ".marked .down") / 1.5, 2.0)
  expect seen.nod.is_near(figure(tab, ".topline > :first-child"), 1.2)
  expect (seen.back - 140.25).is_near(figure(tab, ".topline > :last-child"), 0.1)
}

test "a cow who tests a sign is drawn with that sign alone, at the learner's level, and charted so" {
  set_time_limit(3m)
  sign = each(Sign.all)
  tab = open_page(frame_rate: onlooker_rate)
  for level in 1..=5 {
    skills = due_for_a_test(sign, Skill { level })
    answer = answers[(level + Int(sign)) % 4]
    look = looks_with(Coat.all[level])[Int(sign) % 2]
    send_in(
      tab,
      dice_for(answer, heading: Heading.all[level % 2], look: look, is_test: true),
      skills: skills,
    )
    seen = watch_a_stride(tab)
    expect seen.answer == answer.label()
    companion = if sign == :arched_back { Signs { short_step: 1 } } else { Signs {} }
    expect_to_show(seen, companion.changed(sign, level))
    tab.click(seen.answer)
    expect_the_chart_to_agree(tab, seen)
  }
}

test "a sign that's leaned on is drawn two strengths fainter, and the others aren't" {
  set_time_limit(1m)
  sign = each(Sign.all)
  var skills = Skills {}
  skills.at(sign).recent = [:named, :named]
  skills.at(if sign == :head_nod { :short_step } else { :head_nod }).recent = [
    :overlooked, :overlooked,
  ]
  tab = open_page(frame_rate: onlooker_rate)
  send_in(tab, dice_for(:sore(:left_hind)), skills: skills)
  plain = Signs { short_step: 5, brief_stance: 5, head_nod: 5, arched_back: 5 }
  expect_to_show(watch_a_stride(tab), plain.changed(sign, 3))
  tab.click("Left hind")
  expect tab.texts(css(".coaching"))
    == ["You lean on the {sign.words()}, so she showed you less of that."]

  // Her replay is no plainer than she was.
  expect_to_show(watch_a_stride(tab), plain.changed(sign, 3))
}

test "a sound cow is drawn with no trace of any sign" {
  set_time_limit(1m)
  tab = open_page(frame_rate: onlooker_rate)
  send_in(tab, dice_for(:sound, is_test: each(false, true)))
  expect_to_show(watch_a_stride(tab), Signs {})
}

test "a test that another tab has overtaken says that it doesn't count" {
  (first, second) = (open_page(), open_page())
  skills = Skills { short_step: Skill { hits: 2 } }
  for tab in [first, second] {
    send_in(tab, dice_for(:sore(:left_hind), is_test: true), skills: skills)
  }

  wait(2s)
  for tab in [first, second] { tab.click("Left hind") }
  expect first.has_text(css(".coaching"), "it fades from obvious to clear")
  expect second.texts(css(".coaching")) == [
    "She tested the short step alone. It changed strength in another tab, so she doesn't count toward it.",
  ]
}

// The lines of the icon on this answer's button.
fn mark_on(tab: BrowserTab, answer: Answer) -> Text {
  path = ".for-{answer.name()} svg path"
  if tab.count(css(path)) == 0 { "" } else { read(tab, path, "d") }
}

pub const tick = "M20 6 9 17l-5-5"
pub const cross = "M18 6 6 18M6 6l12 12"

test "a correct call's button has a tick, and a wrong one's has a cross, with the answer labelled" {
  set_time_limit(2m)
  tab = open_page()
  for truth in answers {
    for called in answers {
      send_in(tab, dice_for(truth))
      wait(1300ms)
      tab.click(called.label())
      for answer in answers {
        expect mark_on(tab, answer)
          == if answer != called { "" } else if called == truth { tick } else { cross }
        expect tab.has_text(answer.label(), "the answer") == (answer == truth and called != truth)
      }
    }
  }
}

// Another tab saves these skills, while this one has a cow in the lane.
fn change_skills(tab: BrowserTab, skills: Skills) { save(tab, Progress { ..saved(tab), skills }) }

fn leaning_on_the_nod(level: Int) -> Skills {
  Skills {
    head_nod: Skill { level, recent: [:named, :named] },
    short_step: Skill { recent: [:overlooked, :overlooked] },
  }
}

test "a cow isn't said to have shown less of a sign that another tab has since brought back" {
  tab = open_page()
  send_in(tab, dice_for(:sore(:left_hind)), skills: Skills { head_nod: Skill { level: 3 } })
  wait(2s)
  change_skills(tab, leaning_on_the_nod(4))
  tab.click("Left hind")
  expect tab.is_visible("Head nod, moderate") and tab.count(css(".coaching")) == 0
}

test "a cow who showed less of a sign says so, even if another tab has since ended his leaning" {
  tab = open_page()
  send_in(tab, dice_for(:sore(:left_hind)), skills: leaning_on_the_nod(5))
  wait(2s)
  change_skills(tab, Skills {})
  tab.click("Left hind")
  expect tab.is_visible("Head nod, moderate")
  expect tab.texts(css(".coaching"))
    == ["You were leaning on the head nod, so she showed you less of that."]
}

// A cow of the drill is drawn with the signs that she was dealt, at their strengths.
import test_tabs { BrowserTab, css }
import ./chance { Chance, LoadedDice, dice_for }
import ./helpers/browser { open_page }
import ./helpers/examples { due_for_a_test, looks_with }
import ./helpers/onlooker { Sighting, expect_to_show, onlooker_rate, watch_a_stride }
import ./helpers/readings { coaching_shown }
import ./helpers/steps { send_in_afresh }
import ./rules/legs { Heading, answers }
import ./rules/look { Coat }
import ./rules/signs { Sign, Signs }
import ./rules/skill { Skill }
import ./rules/skills { Skills }

with test_tabs, Chance = LoadedDice {}

// The number in this part of the chart, or 0 if it has only words, such as "Head steady".
fn figure(tab: BrowserTab, selector: Str) -> F64 {
  [text] = tab.texts(css(".chart {selector}")) else panic("there's one {selector}")
  text.words().list().filter_map(word => word.to_float()).first() else 0.0
}

// A stride takes 1.5 s, and the middle of a level back is 140.25 cm high.
fn expect_the_chart_to_agree(tab: BrowserTab, seen: Sighting) {
  expect seen.step.is_near(figure(tab, ".marked .step"), 0.1)
  expect seen.stance.is_near(100.0 * figure(tab, ".marked .down") / 1.5, 2.0)
  expect seen.nod.is_near(figure(tab, ".topline > :first-child"), 1.2)
  expect (seen.back - 140.25).is_near(figure(tab, ".topline > :last-child"), 0.1)
}

test "a cow who tests a sign is drawn with that sign alone, at the learner's level, and charted so" {
  set_time_limit(3m)
  sign = each(Sign.all)
  tab = open_page(frame_rate: onlooker_rate)
  for level in 1..=5 {
    skills = due_for_a_test(sign, Skill { level })
    answer = answers[(level + Int(sign)) % 4]
    look = looks_with(Coat.all[level])[Int(sign) % 2]
    send_in_afresh(
      tab,
      dice_for(answer, heading: Heading.all[level % 2], look: look, is_test: true),
      skills: skills,
    )
    seen = watch_a_stride(tab)
    expect seen.answer == answer.label()
    companion = if sign == :arched_back { Signs { short_step: 1 } } else { Signs {} }
    expect_to_show(seen, companion.changed(sign, level))
    tab.click(seen.answer)
    expect_the_chart_to_agree(tab, seen)
  }
}

test "a sign that's leaned on is drawn two strengths fainter, and the others aren't" {
  set_time_limit(1m)
  sign = each(Sign.all)
  var skills = Skills {}
  skills.at(sign).recent = [:named, :named]
  skills.at(if sign == :head_nod { :short_step } else { :head_nod }).recent = [
    :overlooked, :overlooked,
  ]
  tab = open_page(frame_rate: onlooker_rate)
  send_in_afresh(tab, dice_for(:sore(:left_hind)), skills: skills)
  plain = Signs { short_step: 5, brief_stance: 5, head_nod: 5, arched_back: 5 }
  expect_to_show(watch_a_stride(tab), plain.changed(sign, 3))
  tab.click("Left hind")
  expect coaching_shown(tab) == "You lean on the {sign.words()}, so she showed you less of that."

  // Her replay is no plainer than she was.
  expect_to_show(watch_a_stride(tab), plain.changed(sign, 3))
}

test "a sound cow is drawn with no trace of any sign" {
  set_time_limit(1m)
  tab = open_page(frame_rate: onlooker_rate)
  send_in_afresh(tab, dice_for(:sound, is_test: each(false, true)))
  expect_to_show(watch_a_stride(tab), Signs {})
}

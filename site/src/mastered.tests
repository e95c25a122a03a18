// What becomes of a sign once it's mastered: in the lane, in the explanation and on Your record.
import test_tabs { BrowserTab, css, wait }
import ./chance { Chance, LoadedDice, dice_for }
import ./helpers/browser { open_page, save, save_text, saved }
import ./helpers/onlooker { expect_to_show, onlooker_rate, watch_a_stride }
import ./helpers/readings { coaching_shown, findings_shown }
import ./helpers/steps { send_in, send_in_afresh }
import ./rules/check { Check }
import ./rules/deal { Dice }
import ./rules/legs { Answer, Leg }
import ./rules/progress { Progress }
import ./rules/signs { Sign, Signs }
import ./rules/skill { Skill }
import ./rules/skills { Skills }

with test_tabs, Chance = LoadedDice {}

const mastered = Skill { level: 1, hits: 3, tests: 15, recent: [:named, :named, :named] }
const nearly_mastered = Skill { level: 1, hits: 2, tests: 14 }
const unread = Skill { tests: 20, recent: [:overlooked, :overlooked] }

const left_hind = Answer.sore(:left_hind)
const without_a_nod = Signs { short_step: 5, brief_stance: 5, arched_back: 5 }
const with_a_faint_nod = Signs { ..without_a_nod, head_nod: 1 }

// The other signs are obvious, and the next few tests are of the nod.
fn with_nod(head_nod: Skill) -> Skills {
  other = Skill { tests: 20 }
  Skills { short_step: other, brief_stance: other, head_nod, arched_back: other }
}

// Watches the next mixed cow, who has to be drawn with just these signs, and calls her.
fn expect_next_to_show(tab: BrowserTab, shown: Signs) {
  send_in(tab, dice_for(left_hind))
  expect_to_show(watch_a_stride(tab), shown)
  tab.click("Left hind")
}

// The cards on Your record that have these words. It ends back at the drill.
fn cards_saying(tab: BrowserTab, words: Str) -> List<Sign> {
  tab.click("Your record")
  cards = Sign.all.filter(sign => tab.has_text(css(".sign.{sign.name}"), words))
  expect tab.screen().contains(words) == not cards.is_empty()
  tab.click("Drill")
  cards
}

// The build before this rule saved records like this one.
const old_record = `{"skills":{`
  + `"short_step":{"level":5,"hits":0,"misses":0,"tests":2,"recent":["overlooked","overlooked"]},`
  + `"brief_stance":{"level":5,"hits":0,"misses":0,"tests":0,"recent":[]},`
  + `"head_nod":{"level":1,"hits":3,"misses":0,"tests":15,"recent":["named","named","named"]},`
  + `"arched_back":{"level":5,"hits":0,"misses":0,"tests":0,"recent":[]}},`
  + `"tally":[[{"truth":"sound","called":"sound"},30]],"recent":[],"correct_on_first_pass":30,`
  + `"check":null,"past_checks":[],"cows_checked":0,"owes_notice":false}`

test "a mastered nod that he leans on is left out, even from a record that was saved before" {
  set_time_limit(2m)
  tab = open_page(frame_rate: onlooker_rate)
  save_text(tab, old_record)
  expect_next_to_show(tab, without_a_nod)
  expect findings_shown(tab)
    == ["Short step, obvious", "Brief stance, obvious", "Arched back, obvious"]
  expect tab.is_visible("Head steady")
  expect coaching_shown(tab) == "You've mastered the head nod, so she left it out."
  expect cards_saying(tab, "You lean on this") == [:head_nod]
  expect cards_saying(tab, "left out") == [:head_nod]
  expect cards_saying(tab, "faint") == [] and cards_saying(tab, "every sign") == []
}

test "a faint nod stays after a pass on a second look, and goes after one on a first" {
  set_time_limit(2m)
  tab = open_page(frame_rate: onlooker_rate)
  send_in_afresh(tab, dice_for(left_hind), skills: with_nod(nearly_mastered))
  expect_to_show(watch_a_stride(tab), with_a_faint_nod)
  tab.click("Left hind")
  for is_paused in [true, false] {
    send_in(tab, dice_for(left_hind, is_test: true))
    wait(2s)
    if is_paused { tab.click("Pause") }
    tab.click("Left hind")
    expect findings_shown(tab) == ["Head nod, faint"]
    expect_next_to_show(tab, if is_paused { with_a_faint_nod } else { without_a_nod })
  }
}

test "a mastered nod is tested in its turn, and a miss brings it back" {
  set_time_limit(2m)
  tab = open_page(frame_rate: onlooker_rate)
  dice = Dice { ..dice_for(left_hind, is_test: true), follows_run: each(false, true) }
  send_in_afresh(tab, dice, skills: with_nod(mastered))
  expect cards_saying(tab, "left out") == [:head_nod]
  expect_to_show(watch_a_stride(tab), Signs { head_nod: 1 })
  tab.click("Right hind")
  expect coaching_shown(tab) == "She tested the head nod alone. Get 3 in a row to master it."
  expect_next_to_show(tab, with_a_faint_nod)
  expect coaching_shown(tab) == "" and cards_saying(tab, "left out") == []
}

test "two signs are left out beside one that's leaned on, and a false alarm brings the arch back" {
  set_time_limit(2m)
  skills = Skills {
    short_step: mastered,
    brief_stance: unread,
    head_nod: Skill { level: 4, recent: [:named, :named] },
    arched_back: mastered,
  }

  shown = Signs { brief_stance: 5, head_nod: 2 }
  tab = open_page(frame_rate: onlooker_rate)
  send_in_afresh(tab, dice_for(left_hind), skills: skills)
  expect_to_show(watch_a_stride(tab), shown)
  tab.click("Left hind")
  expect findings_shown(tab) == ["Brief stance, obvious", "Head nod, slight"]
  expect tab.texts(css(".foot .step")) == List.filled(4, Text("72 cm"))
  expect tab.is_visible("Back level")
  expect coaching_shown(tab)
    == "You've mastered the short step and the arched back, so she left them out. You lean on the head nod, so she showed you less of that."

  send_in(tab, dice_for(:sound))
  wait(2s)
  tab.click("Left hind")
  expect_next_to_show(tab, Signs { ..shown, arched_back: 1 })
  expect cards_saying(tab, "left out") == [:short_step]
}

test "a cow in the lane goes on nodding when he masters the nod in another tab" {
  set_time_limit(2m)
  (first, second) = (open_page(frame_rate: onlooker_rate), open_page())
  send_in_afresh(first, dice_for(left_hind), skills: with_nod(nearly_mastered))
  send_in(second, dice_for(left_hind, is_test: true))
  wait(2s)
  second.click("Left hind")
  expect saved(first).skills.head_nod.is_mastered()
  expect_to_show(watch_a_stride(first), with_a_faint_nod)
  first.click("Left hind")
  expect findings_shown(first).has("Head nod, faint") and coaching_shown(first) == ""
  expect_next_to_show(first, without_a_nod)
}

test "a cow in the lane still has no nod when he misses one in another tab, and says why" {
  set_time_limit(2m)
  (first, second) = (open_page(frame_rate: onlooker_rate), open_page())
  send_in_afresh(first, dice_for(left_hind), skills: with_nod(mastered))
  send_in(second, dice_for(left_hind, is_test: true))
  wait(2s)
  second.click("Sound")
  expect_to_show(watch_a_stride(first), without_a_nod)
  first.click("Left hind")
  expect coaching_shown(first) == "You had mastered the head nod, so she left it out."
}

const all_mastered = Skills {
  short_step: mastered,
  brief_stance: mastered,
  head_nod: mastered,
  arched_back: mastered,
}

test "when every sign is mastered, a mixed cow still shows which leg is sore" {
  set_time_limit(1m)
  (tab, leg) = (open_page(frame_rate: onlooker_rate), each(Leg.all))
  send_in_afresh(tab, dice_for(:sore(leg)), skills: all_mastered)
  seen = watch_a_stride(tab)
  expect seen.answer == leg.label
  expect_to_show(seen, Signs { short_step: 1 })
}

test "the mastered sign that she keeps is said to be kept, and not left out" {
  set_time_limit(1m)
  tab = open_page()
  send_in_afresh(tab, dice_for(left_hind), skills: all_mastered)
  wait(2s)
  tab.click("Left hind")
  expect coaching_shown(tab)
    == "You've mastered the brief stance, the head nod and the arched back, so she left them out. She kept the short step, faint, since a lame cow always shows which leg is sore."
  expect cards_saying(tab, "left out") == [:brief_stance, :head_nod, :arched_back]
  expect cards_saying(tab, "this is kept") == [:short_step]
}

test "a mastered nod is still in a herd, as it is for a newcomer, and in the study pen" {
  set_time_limit(2m)
  tab = open_page(frame_rate: onlooker_rate)
  save(tab, Progress { skills: each(Skills {}, with_nod(mastered)) })

  for button in ["Herd check", "Start a check"] { tab.click(button) }
  expect saved(tab).check is some(check) and check == Check(check.id, Chance.herd)
  for _ in 0..2 {
    tab.press("n")
    wait(1300ms)
    tab.click("Sound")
  }

  tab.press("n")
  expect_to_show(watch_a_stride(tab), Signs { ..without_a_nod, head_nod: 5 })

  tab.click("Study pen")
  for head_nod in 1..=5 {
    tab.type("Head nod", "{head_nod}")
    expect_to_show(watch_a_stride(tab), Signs {
      short_step: 4,
      brief_stance: 4,
      head_nod,
      arched_back: 4,
    })
  }
}

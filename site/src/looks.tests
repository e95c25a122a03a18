// Coat and size never hint at the answer. Each test compares cows who differ in one thing.
import test_tabs { BrowserTab, css, wait }
import ./chance { Chance, LoadedDice, dice_for }
import ./helpers/browser { open_page, save }
import ./helpers/examples { every_sign, example_herd, first_check_after, herd_of, looks_with }
import ./helpers/readings { describe, expect_alike, verdict_shown }
import ./helpers/sight { read }
import ./helpers/steps { send_in_afresh }
import ./rules/herd { Herd }
import ./rules/legs { Answer, Heading, Leg, answers }
import ./rules/look { Coat }

with test_tabs, Chance = LoadedDice {}

fn appearance(tab: BrowserTab) -> List<Text> {
  patches = List.filled_by(tab.count(css(".cow .patch")), i => {
    read(tab, ".cow :nth-child({i + 1} of .patch)", "d")
  })

  [read(tab, ".cow", "class"), read(tab, ".cow", "transform")] + patches
}

test "a cow keeps the coat, size and heading that she was dealt, whatever is in her feet" {
  set_time_limit(3m)
  coat = each(Coat.all)
  tab = open_page()
  for look in looks_with(coat) {
    for heading in Heading.all {
      var seen = Set<List<Text>>()
      for answer in answers {
        send_in_afresh(
          tab,
          dice_for(answer, heading: heading, look: look, is_test: heading == :leftward),
        )
        wait(1300ms)
        (drawn, scale) = (appearance(tab), F64(look.size) / 100.0)
        mirror = if heading == :leftward { "-" } else { "" }
        expect drawn[..2]
          == ["cow coat-{coat.name}", "scale({mirror}{scale} {scale}) translate(-28 0)"]
        seen.add(drawn + [tab.screen()])

        // The cow who's replayed is the one who was called.
        tab.click(answer.label())
        expect appearance(tab) == drawn and verdict_shown(tab) == "Correct"
      }

      expect seen.size == 1
    }
  }
}

test "until she's called, only her walk tells a lame cow from a sound one" {
  set_time_limit(3m)
  lame = each(dice_for(:sore(:left_front)), dice_for(:sore(:right_hind), is_test: true))
  is_paused = each(false, true)
  tab = open_page()
  var pages = List<List<Text>>()
  for dice in [dice_for(:sound), lame] {
    send_in_afresh(tab, dice)
    wait(5s)
    if is_paused { tab.press("p") }
    pages.push(describe(tab, "#drill", ignores_her_walk: true))
    tab.click("Sound")
  }

  expect_alike(pages[1], pages[0], more_lines_than: 300)
}

test "a limp is drawn the same, whatever her coat and size" {
  set_time_limit(1m)
  tab = open_page()
  var poses = Set<List<Text>>()
  for look in Coat.all.flat_map(coat => looks_with(coat)) {
    send_in_afresh(tab, dice_for(:sore(:right_hind), look: look))

    // Her sore foot is down and her head is nodding.
    wait(1300ms)
    poses.add([read(tab, ".near .hind .hoof", "transform"), read(tab, ".cow .body", "d")])
    tab.click("Sound")
  }

  expect poses.size == 1
}

// Sends in the cow with this number, in a check of this herd.
fn appearance_in_check(tab: BrowserTab, herd: Herd, number: Int) -> List<Text> {
  save(tab, first_check_after(List.filled(number - 1, Answer.sound), herd: herd))
  tab.click("Send her in")
  wait(1300ms)
  appearance(tab)
}

test "in a check too, she keeps her coat, size and heading, sound or lame at any strength" {
  set_time_limit(2m)
  tab = open_page(at: "Herd check")

  // These have each coat, and both headings.
  for number in 1..=6 {
    cow = example_herd()[number - 1]
    (scale, mirror) = (F64(cow.look.size) / 100.0, if cow.heading == :leftward { "-" } else { "" })
    sound = appearance_in_check(tab, herd_of(_ => :sound), number)
    expect sound[..2]
      == ["cow coat-{cow.look.coat.name}", "scale({mirror}{scale} {scale}) translate(-28 0)"]
    for strength in 1..=5 {
      lame = herd_of(_ => :lame(Leg.all[number % 4], every_sign(strength)))
      expect appearance_in_check(tab, lame, number) == sound
    }
  }
}

test "cow 14 of the example check, who has a faint nod, is drawn as she would be if she were sound" {
  tab = open_page(at: "Herd check")
  nodding = appearance_in_check(tab, example_herd(), 14)
  expect nodding[..2] == ["cow coat-ayrshire", "scale(0.97 0.97) translate(-28 0)"]
  expect nodding == appearance_in_check(tab, herd_of(_ => :sound), 14)
}

import json
import test_tabs { BrowserTab, css, role, wait }
import ./helpers/browser { open_page, save_text }
import ./helpers/readings { totals_shown }
import ./helpers/steps { call_cows }
import ./rules/legs { Answer }
import ./rules/progress { Call }
import ./rules/skill { Skill }

with test_tabs

fn call(truth: Answer, called: Answer) -> Call { Call { truth, called } }

// Every count is different, so that a figure that's read from the wrong place is noticed.
fn example() -> Progress {
  (left_front, right_front) = (Answer.sore(:left_front), Answer.sore(:right_front))
  (left_hind, right_hind) = (Answer.sore(:left_hind), Answer.sore(:right_hind))
  var progress = Progress { correct_on_first_pass: 25 }
  progress.tally[call(left_front, left_front)] = 20
  progress.tally[call(:sound, :sound)] = 11
  progress.tally[call(left_hind, right_hind)] = 7
  progress.tally[call(right_hind, left_hind)] = 2
  progress.tally[call(right_front, left_front)] = 1
  progress.tally[call(right_front, right_hind)] = 4
  progress.tally[call(left_hind, right_front)] = 3
  progress.tally[call(right_hind, :sound)] = 5
  progress.tally[call(:sound, left_hind)] = 6
  progress.recent = [call(left_hind, right_hind), call(:sound, :sound), call(right_hind, left_hind)]
  progress.skills = Skills {
    short_step: Skill { tests: 3, recent: [:noticed, :named, :noticed] },
    head_nod: Skill { level: 4, tests: 4, recent: [:named, :named, :named, :named] },
    arched_back: Skill { level: 1, hits: 3, tests: 15, recent: [:noticed, :noticed] },
  }

  progress
}

test "an empty record leads back to the drill" {
  tab = open_page(at: "Your record", record: Progress {})
  tab.click("Go to the drill")
  expect tab.is_visible("Send in the first cow")
}

test "the totals and each sign's standing are shown" {
  tab = open_page(at: "Your record", record: example())
  expect totals_shown(tab) == ["59", "31", "25"]
  expect tab.is_visible("1 correct of your last 3 cows")
  expect tab.count(css(".recent li")) == 3 and tab.count(css(".recent .correct:nth-child(2)")) == 1
  expect tab.texts(css(".sign .level")) == ["obvious", "obvious", "clear", "mastered"]
  expect Sign.all.map(sign => tab.count(css(".{sign.name} .reached"))) == [1, 1, 2, 5]
  expect tab.texts(css(".sign .muted")) == [
    "Passed 1 of the last 3 tests.",
    "Not tested yet.",
    "Passed 4 of the last 4 tests.",
    "Passed 2 of the last 2 tests.",
  ]
  expect tab.texts(css(".leaned-on h3")) == ["Head nod"]
  expect tab.texts(css(".treatment")) == [
    "You lean on this. It's only slight on the drill's lame cows that aren't tests.",
    "You've mastered it, so it's left out of the drill's lame cows that aren't tests.",
  ]
}

test "side and front-to-back confusions are counted, mapped and tabled" {
  tab = open_page(at: "Your record", record: example())
  expect tab.texts(css(".kinds dt"))[..2] == ["Wrong side", "Wrong end"]
  expect tab.texts(css(".kinds dd")) == ["10", "4", "3", "5", "6"]
  lines = ["fronts", "hinds", "lefts", "rights", "falling", "rising"]
  expect lines.map(line => tab.texts(css(".{line} text")).join("")) == ["1", "9", "", "4", "", "3"]
  expect tab.attribute(css(".hinds path"), "d") == "M 42.00 192.00 L 198.00 192.00"
  expect tab.attribute(css(".hinds path"), "stroke-width") == "13"
  expect tab.texts(css(".calls th"))
    == ["She was", "Left front", "Right front", "Left hind", "Right hind", "Sound"]
  expect tab.texts(css(".calls td span")).chunks(6).map(row => row.join(" ")) == [
    "Left front 20 0 0 0 0",
    "Right front 1 0 0 4 0",
    "Left hind 0 3 0 7 0",
    "Right hind 0 0 2 0 5",
    "Sound 0 0 6 0 11",
  ]
  expect tab.texts(css(".calls .correct")) == ["20", "0", "0", "0", "11"]
  expect tab.texts(css(".habit strong")) == ["Wrong side, 2 times in your last 3 cows."]
}

test "starting over asks first, and then erases the record and sends away the cow in the lane" {
  tab = open_page(at: "Your record", record: example())
  tab.click("Drill")
  tab.click("Send in the next cow")
  tab.click("Your record")
  tab.click("Start over")
  tab.click("Cancel")
  expect totals_shown(tab) == ["59", "31", "25"]
  tab.click("Start over")
  tab.click("Erase it")
  tab.click("Go to the drill")
  expect tab.is_visible("Send in the first cow")
}

test "a damaged record doesn't stop the drill" {
  tab = open_page(saved_text: `{"skills":{"head_nod":{"level":0}}}`)
  tab.click("Send in the first cow")
  wait(2s)
  tab.click("Sound")
  tab.click("Your record")
  expect totals_shown(tab)[0] == "1"
}

test "the keyboard can find out what each recent mistake was" {
  var progress = example()
  progress.recent.push(call(:sound, :sore(:left_hind)))
  tab = open_page(at: "Your record", record: progress)
  var tips = List<Text>()
  for _ in 0..6 {
    tab.press("tab")
    wait(1s)
    tips.append(tab.texts(role(:tooltip)))
  }

  expect tips == ["Wrong side", "Wrong side", "False alarm"]
}

test "a damaged record is owned up to" {
  tab = open_page(saved_text: `{"skills":{"head_nod":{"level":0}}}`)
  expect tab.has_text(css("main"), "couldn't be read")
  tab.click("Your record")
  expect tab.has_text(css("main"), "couldn't be read")
}

const notice: List<Text> = [
  "Your saved record couldn't be read, so you're starting afresh. Its text is kept in this browser.",
]

// Looks at the three screens that show the notice, and ends at the drill.
fn expect_notices(tab: BrowserTab, expected: [Text]) {
  for place in ["Your record", "Herd check", "Drill"] {
    tab.click(place)
    expect tab.texts(css(".unread")) == expected
  }
}

// These break a limit, have the wrong type, name an unknown case, are cut short, or aren't JSON.
fn damaged_records() -> List<Text> {
  whole = json.encode(example())
  [
    `{"skills":{"head_nod":{"level":0}}}`,
    `{"correct_on_first_pass":-1}`,
    `{"recent":7}`,
    "[]",
    "null",
    whole.replace("left_hind", "tail"),
    whole.first_bytes(whole.size - 1),
    "",
    "<html>",
  ]
}

test "however a record is damaged, each screen says so until a call is saved, and its text is kept" {
  set_time_limit(2m)
  damaged = each(damaged_records())
  tab = open_page(saved_text: damaged)
  expect_notices(tab, notice)
  tab.reload()
  expect_notices(tab, notice)
  tab.click("Send in the first cow")
  wait(2s)
  expect_notices(tab, notice)
  expect tab.stored(:local, "progress") == damaged

  tab.click("Sound")
  expect_notices(tab, [])
  tab.reload()
  expect_notices(tab, [])
  tab.click("Your record")
  expect totals_shown(tab)[0] == "1" and tab.stored(:local, "progress.unread") == damaged

  tab.click("Start over")
  tab.click("Erase it")
  expect_notices(tab, [])
  tab.reload()
  expect_notices(tab, [])
}

test "a newcomer, and anyone whose record can be read, sees no notice" {
  expect_notices(open_page(record: each(none, some(Progress {}), some(example()))), [])
}

test "the notice stays if his call can't be saved, and goes with the first that can" {
  tab = open_page(saved_text: "<html>")
  tab.set_storage_full(true)
  call_cows(tab, [:sound])
  expect_notices(tab, notice)
  tab.set_storage_full(false)
  call_cows(tab, [:sound])
  expect_notices(tab, [])
  expect tab.stored(:local, "progress.unread") == "<html>"
}

test "the notice comes and goes in every tab" {
  (first, second) = (open_page(record: example()), open_page())
  save_text(first, "<html>")
  for tab in [first, second] { expect_notices(tab, notice) }
  call_cows(first, [:sound])
  for tab in [first, second] { expect_notices(tab, []) }
}

test "starting a check doesn't end the notice, and its first call does" {
  set_time_limit(1m)
  tab = open_page(saved_text: "<html>")
  for button in ["Herd check", "Start a check", "Send her in"] { tab.click(button) }
  expect_notices(tab, notice)
  tab.reload()
  expect_notices(tab, notice)
  if each(false, true) {
    call_cows(tab, [:sound])
  } else {
    for button in ["Herd check", "Sound"] { tab.click(button) }
  }

  expect_notices(tab, [])
  expect tab.stored(:local, "progress.unread") == "<html>"
}

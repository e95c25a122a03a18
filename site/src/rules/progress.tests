import random
import ../helpers/examples { advance_check, example_calls, example_herd, noon }
import ./legs { Leg }
import ./look { Look }
import ./signs { Condition, Sign, Signs }
import ./skill { Skill }

fn cow_with(condition: Condition, tested: Sign? = none) -> Cow {
  Cow {
    look: Look { name: "Meg", coat: :jersey },
    heading: :leftward,
    condition,
    tested,
    dealt_for: Skills {},
  }
}

fn nod_test(leg: Leg) -> Cow {
  cow_with(:lame(leg, Signs { head_nod: 5 }), tested: :head_nod)
}

test "side and front-to-back confusions are counted apart" {
  var progress = Progress {}
  progress.record(nod_test(:left_front), :sore(:right_front), true)
  progress.record(nod_test(:right_front), :sore(:left_front), true)
  progress.record(nod_test(:left_front), :sore(:left_hind), true)
  progress.record(nod_test(:left_hind), :sore(:left_hind), false)
  progress.record(cow_with(:sound), :sound, true)
  expect Verdict.all.map(verdict => progress.total(verdict)) == [2, 2, 1, 0, 0, 0]
  expect progress.cows_seen() == 5 and progress.correct_on_first_pass == 1
  expect progress.mix_ups(:sore(:left_front), :sore(:right_front)) == 2
  expect progress.habit() == :wrong_side
}

test "a habit is forgotten after twenty cows without it, but stays in the totals" {
  var progress = Progress {}
  for _ in 0..2 { progress.record(nod_test(:left_front), :sound, true) }
  for _ in 0..18 { progress.record(cow_with(:sound), :sound, true) }
  expect progress.habit() == :missed
  progress.record(cow_with(:sound), :sound, true)
  expect progress.habit() is none and progress.total(:missed) == 2
}

test "a test that was dealt before its sign faded doesn't count at the new level" {
  var progress = Progress {}
  for _ in 0..6 {
    progress.record(nod_test(:left_hind), :sore(:left_hind), true)
  }

  expect progress.skills.head_nod.level == 4 and progress.skills.head_nod.hits == 0
}

test "calling a sound cow lame breaks the arched back's run" {
  var progress = Progress {}
  arch_test =
    cow_with(:lame(:left_hind, Signs { arched_back: 5, head_nod: 1 }), tested: :arched_back)
  progress.record(arch_test, :sore(:right_front), true)
  expect progress.skills.arched_back.hits == 1
  progress.record(cow_with(:sound), :sore(:right_front), true)
  expect progress.skills.arched_back.hits == 0
}

test "two false alarms bring the arched back up a strength, and aren't among its tests" {
  var progress = Progress { skills: Skills { arched_back: Skill { level: 2 } } }
  for _ in 0..2 { progress.record(cow_with(:sound), :sore(:right_front), true) }
  expect progress.skills == Skills { arched_back: Skill { level: 3 } }
}

fn next_cow(progress: Progress, edit rng: random.Rng) -> Cow {
  dice = deal.roll(rng.below(1 << 48), rng.below(1 << 48))
  deal.deal(progress.skills, progress.cows_drilled(), dice)
}

// Runs the drill for someone who can see only these signs, and passes any other cow as sound.
fn drilled(seen: [Sign], cows: Int) -> Progress {
  var progress = Progress {}, rng = random.new(5)
  for _ in 0..cows {
    cow = next_cow(progress, edit rng)
    is_seen =
      seen.any(sign => cow.condition.signs().strength(sign) > 0 and cow.tested != :arched_back)
    progress.record(cow, if is_seen { cow.condition.answer() } else { :sound }, true)
  }

  progress
}

test "someone who watches only the head has the nod taken away, and nothing else" {
  skills = drilled([:head_nod], 60).skills
  expect Sign.all.filter(sign => skills.lean_on(sign)) == [:head_nod]
  expect Sign.all.map(sign => skills.level_in_a_mix(sign)) == [5, 5, 1, 5]
}

test "once he has mastered the nod, someone who watches only the head sees no mixed cow's leg" {
  skills = drilled([:head_nod], 200).skills
  expect Sign.all.map(sign => skills.level_in_a_mix(sign)) == [5, 5, 0, 5]
}

test "someone who is always right masters every sign" {
  var progress = Progress {}, rng = random.new(5)
  for _ in 0..160 {
    cow = next_cow(progress, edit rng)
    progress.record(cow, cow.condition.answer(), true)
  }

  expect Sign.all.all(sign => progress.skills.at(sign).is_mastered())
}

test "someone who is always right after a second look fades nothing, and the signs take turns" {
  var progress = Progress {}, rng = random.new(each(0..5))
  for _ in 0..160 {
    cow = next_cow(progress, edit rng)
    progress.record(cow, cow.condition.answer(), false)
  }

  expect progress.total(:correct) == 160 and progress.correct_on_first_pass == 0
  for sign in Sign.all {
    skill = progress.skills.at(sign)
    expect skill.level == 5 and skill.hits == 0 and skill.passes(sign) == 6
    expect Sign.all.all(other => skill.tests <= progress.skills.at(other).tests + 1)
  }
}

fn expect_every_sign_in_any_twelve(tests: [Sign]) {
  for end in 12..=tests.size { expect Set.of(tests[end - 12..end]).size == 4 }
}

test "any twelve tests in a row include every sign, during a spell of pausing and after it" {
  var progress = Progress {}, rng = random.new(each(0..5)), tests = List<Sign>(), cows_since = 0
  while cows_since < 500 {
    cow = next_cow(progress, edit rng)
    progress.record(cow, cow.condition.answer(), tests.is_empty() or cows_since >= 200)
    if not tests.is_empty() { cows_since += 1 }
    if cow.tested is some(sign) { tests.push(sign) }
  }

  expect_every_sign_in_any_twelve(tests)
  expect Sign.all.all(sign => progress.skills.at(sign).is_mastered())
}

test "any twelve tests in a row include every sign, for someone who pauses and errs at random" {
  var progress = Progress {}, rng = random.new(each(0..20)), tests = List<Sign>()
  for _ in 0..500 {
    cow = next_cow(progress, edit rng)
    called = if rng.below(2) == 0 { cow.condition.answer() } else { legs.answers[rng.below(5)] }
    progress.record(cow, called, rng.below(2) == 0)
    if cow.tested is some(sign) { tests.push(sign) }
  }

  expect tests.size > 200
  expect_every_sign_in_any_twelve(tests)
}

test "calling the left front on every cow doesn't master the arched back" {
  var progress = Progress {}, rng = random.new(1)
  for _ in 0..300 {
    progress.record(next_cow(progress, edit rng), :sore(:left_front), true)
    expect not progress.skills.arched_back.is_mastered()
  }
}

// The signs that are mastered at any time in 500 cows, by someone who calls this many in ten by
// what he sees, and picks one of `guesses` for the rest.
fn ever_mastered(seen_in_ten: Int, guesses: [Answer], seed: Int) -> Set<Sign> {
  var progress = Progress {}, rng = random.new(seed), mastered = Set<Sign>()
  for _ in 0..500 {
    cow = next_cow(progress, edit rng)
    guess = guesses[rng.below(guesses.size)]
    progress.record(
      cow,
      if rng.below(10) < seen_in_ten { cow.condition.answer() } else { guess },
      true,
    )
    for sign in Sign.all {
      if progress.skills.at(sign).is_mastered() { mastered.add(sign) }
    }
  }

  mastered
}

test "no habit of guessing masters a sign, and looking at nine cows in ten masters them all" {
  // Each bit says whether one of the five answers is among his guesses.
  (habit, seed) = (each(1..32), each(0..4))
  var guesses = List<Answer>()
  for i, answer in legs.answers {
    if (habit >> i) & 1 == 1 { guesses.push(answer) }
  }

  expect ever_mastered(0, guesses, 100 * habit + seed).is_empty()
  expect ever_mastered(9, guesses, 100 * habit + seed).size == 4
}

test "progress reads back as it was saved" (calls: List<(Cow, Answer)>) {
  var progress = Progress {}
  for (cow, called) in calls { progress.record(cow, called, true) }
  expect json.try_decode<Progress>(json.encode(progress)) == progress
  expect Verdict.all.sum(verdict => progress.total(verdict)) == calls.size
}

test "a check's calls are counted together at the twentieth, in order, and touch no sign" {
  skills = Skills {
    arched_back: Skill { level: 3, misses: 1 },
    head_nod: Skill { level: 1, hits: 2 },
  }

  var progress = Progress { skills }
  progress.record(cow_with(:sound), :sound, false)
  before = copy progress
  progress.start_check("first", example_herd())
  advance_check(edit progress, example_calls()[..19])
  expect Progress { ..progress, check: none } == before

  advance_check(edit progress, example_calls()[19..])
  expect progress.skills == skills and progress.correct_on_first_pass == 15
  expect Verdict.all.map(verdict => progress.total(verdict)) == [16, 1, 1, 0, 1, 2]
  expect progress.recent.map(call => call.called) == example_calls()
  expect progress.cows_seen() == 21 and progress.cows_drilled() == 1
  expect progress.past_checks.map(past => past.finished) == [noon]
}

// What a tab can ask for. It may be up to date, or behind by some cows or a whole check.
type Lag = current | by_a_cow | by_a_check
type Several = Int where 0 <= it <= 20

type Step =
  | start
  | replace_report(Lag)
  | send(Lag)
  | call(Lag, Answer)
  | call_several(count: Several, answer: Answer)
  | give_up(Lag)

// README.md's rules for a check, with no Check in them. `counted` has each finished check's calls.
data Model {
  checks_begun: Int = 0,
  calls: List<Answer>? = none,
  is_sent_in: Bool = false,
  has_report: Bool = false,
  counted: List<List<Answer>> = [],
}

fn Model.turn(self, lag: Lag) -> Turn {
  Turn {
    check: "{@checks_begun - if lag == :by_a_check { 1 } else { 0 }}",
    number: (@calls?.size else 20) + if lag == :by_a_cow { 0 } else { 1 },
  }
}

fn Model.begin(edit self) {
  self = Model { checks_begun: @checks_begun + 1, calls: [], counted: @counted }
}

fn take_step(edit progress: Progress, edit model: Model, step: Step) {
  match step {
    :start => {
      progress.start_check("{model.checks_begun + 1}", example_herd())
      if model.calls is none and not model.has_report { model.begin() }
    }
    :replace_report(lag) => {
      progress.replace_report(model.turn(lag).check, "{model.checks_begun + 1}", example_herd())
      if model.has_report and lag != :by_a_check { model.begin() }
    }
    :send(lag) => {
      sets_off = lag == :current and model.calls is not none and not model.is_sent_in
      expect progress.send_in(model.turn(lag)) == sets_off
      if sets_off { model.is_sent_in = true }
    }
    :call(lag, called) => {
      progress.call_in_check(model.turn(lag), called, noon)
      if lag != :current or not model.is_sent_in { return }
      calls = (model.calls else panic("she's in a check")) + [called]
      model = Model {
        ..model,
        calls: if calls.size < 20 { calls } else { none },
        is_sent_in: false,
        has_report: calls.size == 20,
      }

      if calls.size == 20 { model.counted.push(calls) }
    }
    :call_several(count, called) => for _ in 0..count {
      take_step(edit progress, edit model, :send(:current))
      take_step(edit progress, edit model, :call(:current, called))
    }
    :give_up(lag) => {
      progress.give_up(model.turn(lag).check)
      if lag != :by_a_check { model = Model { ..model, calls: none, is_sent_in: false } }
    }
  }
}

test "whatever tabs ask for, and however late, each finished check counts once" (
  steps: List<Step>,
) {
  var progress = Progress {}, model = Model {}
  for step in [Step.start] + steps + [Step.call_several(20, :sound)] {
    take_step(edit progress, edit model, step)
    state = progress.check_state()
    expect (if state is :under_way(_) { progress.check?.calls } else { none }) == model.calls
    expect (state is :report(_, _)) == model.has_report
    expect progress.cows_seen() == 20 * model.counted.size and progress.cows_drilled() == 0
    expect progress.past_checks.size == min(model.counted.size, 10)
    expect progress.recent.map(call => call.called) == (model.counted.last() else [])
    expect progress.skills == Skills {}
  }

  expect json.try_decode<Progress>(json.encode(progress)) == progress
}

test "a record from before there were checks opens as it was" {
  text = `{"skills":{"head_nod":{"level":4,"hits":1,"misses":0,"tests":4,"recent":["named"]}},`
    + `"tally":[[{"truth":{"sore":"left_hind"},"called":"sound"},7]],`
    + `"recent":[{"truth":"sound","called":"sound"}],"correct_on_first_pass":3}`
  progress = json.decode<Progress>(text)
  expect progress.skills.head_nod == Skill { level: 4, hits: 1, tests: 4, recent: [:named] }
  expect progress.total(:missed) == 7 and progress.cows_drilled() == 7
  expect progress.correct_on_first_pass == 3 and progress.recent.size == 1
  expect progress.check is none and progress.past_checks == []
}

// Herds and records for tests to start from. Nothing here needs a page.
import ../chance { dice_for }
import ../rules/check { Turn }
import ../rules/deal { Dice }
import ../rules/herd { Herd, HerdCow }
import ../rules/legs { Answer, Heading }
import ../rules/look { Coat, Look, names }
import ../rules/progress { Call, Progress }
import ../rules/signs { Condition, Sign, Signs }
import ../rules/skill { Skill }
import ../rules/skills { Skills }

pub fn every_sign(strength: Int) -> Signs {
  Signs { short_step: strength, brief_stance: strength, head_nod: strength, arched_back: strength }
}

// The example check: each cow's condition, and her call. It has five lame cows, one at each
// strength.
table example(number: Int) -> (Condition, Answer) {
  3    => (:lame(:left_hind, every_sign(5)), :sore(:left_hind))
  5    => (:sound, :sore(:right_hind))
  7    => (:lame(:right_hind, Signs { short_step: 3, arched_back: 3 }), :sore(:left_hind))
  8    => (:lame(:left_front, Signs { brief_stance: 4 }), :sore(:left_front))
  11   => (:sound, :sore(:left_front))
  14   => (:lame(:left_hind, Signs { head_nod: 1 }), :sound)
  20   => (:lame(:right_hind, every_sign(2)), :sore(:right_front))
  else => (:sound, :sound)
}

// No two of its cows look alike.
pub fn herd_of(condition_of: fn(Int) -> Condition) -> Herd {
  List.filled_by(20, index => HerdCow {
    look: Look { name: look.names[index], coat: Coat.all[index % 6], size: 110 - index },
    heading: Heading.all[index % 2],
    condition: condition_of(index + 1),
  })
}

pub fn example_herd() -> Herd { herd_of(number => example(number).0) }
pub fn example_calls() -> List<Answer> { List.filled_by(20, index => example(index + 1).1) }

pub const noon = Moment.checked_from_ms(1_800_014_400_000) else panic("it's in range")

// Starts a check of the example herd, in place of any report.
pub fn start_next_check(edit progress: Progress, id: Str) {
  progress.check = none
  progress.start_check(id, example_herd())
}

pub fn turn_of(progress: Progress) -> Turn {
  :under_way(turn) = progress.check_state() else panic("no check is under way")
  turn
}

// Sends in and calls the next few cows of the check that's under way.
pub fn advance_check(edit progress: Progress, calls: [Answer], now: Moment = noon) {
  for called in calls {
    turn = turn_of(progress)
    expect progress.send_in(turn)
    progress.call_in_check(turn, called, now)
  }
}

// A newcomer's record, once he has made these calls in his first check.
pub fn first_check_after(calls: [Answer], take herd: Herd = example_herd()) -> Progress {
  var progress = Progress {}
  progress.start_check("first", herd)
  advance_check(edit progress, calls)
  progress
}

pub fn example_check_after(called: Int) -> Progress { first_check_after(example_calls()[..called]) }

// A record with enough calls in it that the drill's next cow can be a test.
pub fn past_warm_up(take skills: Skills) -> Progress {
  var progress = Progress { skills }
  progress.tally[Call { truth: :sound, called: :sound }] = 30
  progress
}

// The other signs are obvious and have had more tests, so the next few are of this one.
pub fn due_for_a_test(sign: Sign, take skill: Skill) -> Skills {
  done = Skill { tests: 9 }
  var skills = Skills { short_step: done, brief_stance: done, head_nod: done, arched_back: done }
  skills.at(sign) = skill
  skills
}

// A small cow and a large one with this coat. Over all the coats, they reach both limits of size.
pub fn looks_with(coat: Coat) -> List<Look> {
  [88 + 2 * Int(coat), 110 - 2 * Int(coat)].map(size => Look {
    name: names[size - 88],
    coat,
    size,
    markings: size,
  })
}

// She's of the largest size, and has the longest name and breed.
pub const largest = Look { name: "Buttercup", coat: :belted, size: 110 }

// Calling her left hind gets the longest verdict.
pub fn largest_lame_cow(heading: Heading = :rightward) -> Dice {
  dice_for(:sore(:right_front), heading: heading, look: largest)
}

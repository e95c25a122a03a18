import json
import ./legs { Heading }
import ./look { Coat, Look }
import ./signs { Condition, Signs }

fn every_sign(strength: Int) -> Signs {
  Signs { short_step: strength, brief_stance: strength, head_nod: strength, arched_back: strength }
}

// The ticket's herd, and the calls that go with it.
table example(number: Int) -> (Condition, Answer) {
  3    => (:lame(:left_hind, every_sign(5)), :sore(:left_hind))
  5    => (:sound, :sore(:right_hind))
  7    => (:lame(:right_hind, Signs { short_step: 3, arched_back: 3 }), :sore(:left_hind))
  8    => (:lame(:left_front, Signs { brief_stance: 4 }), :sore(:left_front))
  11   => (:sound, :sore(:left_front))
  14   => (:lame(:left_hind, Signs { head_nod: 1 }), :sound)
  20   => (:lame(:right_hind, every_sign(2)), :sore(:right_front))
  else => (:sound, :sound)
}

// No two of its cows look alike.
pub fn herd_of(condition_of: fn(Int) -> Condition) -> Herd {
  List.filled_by(20, index => HerdCow {
    look: Look { name: look.names[index], coat: Coat.all[index % 6], size: 110 - index },
    heading: Heading.all[index % 2],
    condition: condition_of(index + 1),
  })
}

pub fn example_herd() -> Herd { herd_of(number => example(number).0) }
pub fn example_calls() -> List<Answer> { List.filled_by(20, index => example(index + 1).1) }

fn cow(number: Int) -> Turn { Turn { check: "first", number } }

pub fn checked(take herd: Herd, calls: [Answer]) -> Check {
  var check = Check("first", herd)
  for index, called in calls {
    expect check.send_in(cow(index + 1)) and check.call(cow(index + 1), called)
  }

  check
}

test "a cow is sent in once, and then called once" {
  var check = checked(example_herd(), example_calls()[..6])
  expect check.awaiting() is none and not check.call(cow(7), :sound)
  expect check.send_in(cow(7)) and not check.send_in(cow(7)) and not check.send_in(cow(8))
  expect check.awaiting() == example_herd()[6]
  expect check.call(cow(7), :sore(:left_hind)) and not check.send_in(cow(7))

  // A late call on her isn't taken for the next cow, even once that one has been sent in.
  expect check.send_in(cow(8)) and not check.call(cow(7), :sound)
  expect not check.call(Turn { check: "another", number: 8 }, :sound)
  expect check.calls == example_calls()[..7]
}

test "there are no results until the twentieth call, and no turn after it" {
  expect checked(example_herd(), example_calls()[..19]).results() is none
  var check = checked(example_herd(), example_calls())
  expect check.results()?.size == 20 and check.turn() is none
  expect not check.send_in(cow(21)) and not check.call(cow(21), :sound)
}

test "a saved check reads back, unless it has lost a cow or a lame cow's only sign" {
  check = checked(example_herd(), example_calls()[..each(0, 7, 20)])
  text = json.encode(check)
  expect json.try_decode<Check>(text) == check
  expect json.try_decode<Check>(text.replace(`"head_nod":1`, `"head_nod":0`)) is none
  expect json.try_decode<Check>(text.replace("{json.encode(example_herd()[0])},", "")) is none
}

test "a saved check can't have a twenty-first cow in the lane" {
  text = json.encode(checked(example_herd(), example_calls()))
  expect json.try_decode<Check>(text.replace(`"is_sent_in":false`, `"is_sent_in":true`)) is none
}

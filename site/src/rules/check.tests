import json
import ../helpers/examples { example_calls, example_herd }

fn cow(number: Int) -> Turn { Turn { check: "first", number } }

pub fn checked(take herd: Herd, calls: [Answer]) -> Check {
  var check = Check("first", herd)
  for index, called in calls {
    expect check.send_in(cow(index + 1)) and check.call(cow(index + 1), called)
  }

  check
}

test "a cow is sent in once, and then called once" {
  var check = checked(example_herd(), example_calls()[..6])
  expect check.awaiting() is none and not check.call(cow(7), :sound)
  expect check.send_in(cow(7)) and not check.send_in(cow(7)) and not check.send_in(cow(8))
  expect check.awaiting() == example_herd()[6]
  expect check.call(cow(7), :sore(:left_hind)) and not check.send_in(cow(7))

  // A late call on her isn't taken for the next cow, even once that one has been sent in.
  expect check.send_in(cow(8)) and not check.call(cow(7), :sound)
  expect not check.call(Turn { check: "another", number: 8 }, :sound)
  expect check.calls == example_calls()[..7]
}

test "there are no results until the twentieth call, and no turn after it" {
  expect checked(example_herd(), example_calls()[..19]).results() is none
  var check = checked(example_herd(), example_calls())
  expect check.results()?.size == 20 and check.turn() is none
  expect not check.send_in(cow(21)) and not check.call(cow(21), :sound)
}

test "a saved check reads back, unless it has lost a cow or a lame cow's only sign" {
  check = checked(example_herd(), example_calls()[..each(0, 7, 20)])
  text = json.encode(check)
  expect json.try_decode<Check>(text) == check
  expect json.try_decode<Check>(text.replace(`"head_nod":1`, `"head_nod":0`)) is none
  expect json.try_decode<Check>(text.replace("{json.encode(example_herd()[0])},", "")) is none
}

test "a saved check can't have a twenty-first cow in the lane" {
  text = json.encode(checked(example_herd(), example_calls()))
  expect json.try_decode<Check>(text.replace(`"is_sent_in":false`, `"is_sent_in":true`)) is none
}

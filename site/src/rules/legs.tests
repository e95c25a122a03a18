test "a cow that walks to the viewer's left shows her own left" {
  expect Heading.leftward.near_side() == :left
  expect Heading.rightward.near_side() == :right
}

test "each kind of mistake has its own verdict" {
  truth = Answer.sore(:left_hind)
  expect answers.map(called => judge(truth, called))
    == [:wrong_end, :diagonal, :correct, :wrong_side, :missed]
  expect judge(:sound, truth) == :false_alarm
  expect judge(:sound, :sound) == :correct
}

test "a leg's label names its own side and end" {
  for leg in Leg.all { expect leg.label.lower_ascii() == leg.words() }
}

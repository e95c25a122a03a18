test "a hind foot that misses the print isn't blamed for its front foot's short step" {
  expect what_to_watch(:short_step)
    == "The sore foot lands short. A hind print falls behind the front one for a sore hind, and ahead of it for a sore front."
}

test "someone who mixes up her ends is told what to do when both pairs are even" {
  expect advice(:wrong_end)
    == "Compare the two front feet, and then the two hinds. If both pairs are even, watch her head: a lift is a front foot, and a dip is a hind."
}

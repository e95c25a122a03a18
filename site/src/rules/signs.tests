test "an arched back alone isn't a limp, but the faintest other sign is" {
  expect Limp.of(Signs {}) is none
  expect Limp.of(Signs { arched_back: obvious }) is none
  for sign in [Sign.short_step, Sign.brief_stance, Sign.head_nod] {
    expect Limp.of(Signs {}.changed(sign, faint)) is not none
  }
}

test "a sound cow shows no sign" (limp: Limp) {
  expect condition_of(:sound, limp).signs() == Signs {}
}

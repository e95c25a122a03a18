test "a sound cow lands her feet in four even beats, and each hind before its front" {
  gait = gait_of(:sound)
  expect Leg.all.sorted_by(leg => gait.footfall(leg).lands)
    == [:left_hind, :left_front, :right_hind, :right_front]
  expect Leg.all.map(leg => gait.step(leg)) == [72, 72, 72, 72]
}

test "what the sore foot's step loses, its partner's gains" {
  gait = gait_of(:lame(:right_hind, Signs { short_step: 5 }))
  expect Leg.all.map(leg => gait.step(leg)) == [72, 72, 97, 47]
}

test "a brief stance starts late and ends early" {
  footfall = gait_of(:lame(:left_front, Signs { brief_stance: 5 })).footfall(:left_front)
  expect [33, 34, 74, 75].map(tick => footfall.is_down(tick)) == [false, true, true, false]
}

test "her head goes up for a sore front foot, and down for a sore hind" {
  expect gait_of(:lame(:left_front, Signs { head_nod: 3 })).nod == Nod { peak: 50, lift: 11 }
  expect gait_of(:lame(:left_hind, Signs { head_nod: 3 })).nod == Nod { peak: 25, lift: -11 }
}

import ../rules/gait { gait_of }
import ../rules/signs { Condition, Signs }

// The middle of a tick, where rounding can't put a foot on the wrong side of its landing.
fn time_of(tick: Int) -> F64 { (F64(tick) + 0.5) / 100.0 }

test "a hoof is drawn on the ground just when the gait has it there" (
  condition: Condition,
  leg: Leg,
) {
  gait = gait_of(condition)
  for tick in 0..200 {
    expect (hoof(gait, leg, time_of(tick)).toe.y == 0.0) == gait.footfall(leg).is_down(tick)
  }
}

test "a planted hoof never slides, and no hoof jumps" (condition: Condition, leg: Leg) {
  gait = gait_of(condition)
  for tick in 0..200 {
    (before, after) = (hoof(gait, leg, time_of(tick)).toe, hoof(gait, leg, time_of(tick + 1)).toe)
    over_the_ground = after.x - before.x + 1.44
    expect -0.001 < over_the_ground < 7.5
    if before.y == 0.0 and after.y == 0.0 { expect over_the_ground.is_near(0.0, 0.001) }
  }
}

// The left front is about to be lifted at 0.9 strides, and the left hind has landed by 1.2.
fn hind_print_past_front(condition: Condition) -> F64 {
  gait = gait_of(condition)
  (last_print(gait, :left_hind, 1.2) + 0.3 * 144.0 - last_print(gait, :left_front, 0.9)).round_to(3)
}

test "a hind foot lands in its front foot's print, unless one of them steps short" {
  expect hind_print_past_front(:sound) == 0.0
  expect hind_print_past_front(:lame(:left_hind, Signs { brief_stance: 5 })) == 0.0
  expect hind_print_past_front(:lame(:left_hind, Signs { short_step: 5 })) == -25.0
  expect hind_print_past_front(:lame(:left_front, Signs { short_step: 1 })) == 7.0
}

test "a nod comes once a stride, as the sore foot takes her weight" {
  gait = gait_of(:lame(:right_front, Signs { head_nod: 5 }))
  expect [0.5, 0.75, 0.875, 1.0, 1.25, 2.0].map(time => nod_lift(gait, time).round_to(3))
    == [0.0, 0.0, 11.0, 22.0, 0.0, 22.0]
}

fn many_herds() -> List<Herd> {
  var rng = random.new(14)
  List.filled_by(5000, _ => deal_herd(rng.below(1 << 48), rng.below(1 << 48)))
}

fn is_lame(cow: HerdCow) -> Bool { cow.condition != :sound }

fn percent(cows: [HerdCow], is_counted: fn(HerdCow) -> Bool) -> F64 {
  100.0 * F64(cows.count(cow => is_counted(cow))) / F64(cows.size)
}

fn locating_signs(cow: HerdCow) -> List<Sign> {
  Sign.all.filter(sign => sign.locates and cow.condition.signs().strength(sign) > 0)
}

test "in 5,000 herds, a cow in four is lame, mostly behind, at any strength and by any signs" {
  cows = many_herds().flat_map(herd => herd)
  expect cows.size == 100_000 and 24.0 <= percent(cows, is_lame) <= 26.0
  lame = cows.filter(is_lame)
  expect 78.0 <= percent(lame, cow => cow.condition.answer().leg()?.end == :hind) <= 82.0
  expect 48.0 <= percent(lame, cow => cow.condition.answer().leg()?.side == :left) <= 52.0
  expect 48.0 <= percent(lame, cow => cow.condition.signs().arched_back > 0) <= 52.0
  for strength in 1..=5 {
    expect 18.0 <= percent(lame, cow => cow.condition.signs().strongest() == strength) <= 22.0
  }

  choices = Set.of(lame.map(locating_signs))
  expect choices.size == 7 and not choices.has([])
  for choice in choices {
    expect 13.0 <= percent(lame, cow => locating_signs(cow) == choice) <= 16.0
  }
}

test "whatever her coat, size, heading or number, and whoever went before, one cow in four is lame" {
  var groups = Map<Text, List<HerdCow>>()
  for herd in many_herds() {
    for index, cow in herd {
      follows = if index > 0 and is_lame(herd[index - 1]) { "lame" } else { "sound" }
      (coat, size) = (cow.look.coat.name, "size {cow.look.size}")
      for group in [coat, size, cow.heading.name, "number {index}", "after a {follows} cow"] {
        groups.get_or_insert(group, []).push(cow)
      }
    }
  }

  expect groups.size == 6 + 23 + 2 + 20 + 2
  for _, cows in groups { expect 23.0 <= percent(cows, is_lame) <= 27.0 }
}

test "some herds have no lame cow, and some have ten or more" {
  counts = many_herds().map(herd => herd.count(is_lame))
  expect counts.has(0) and counts.any(count => count >= 10)
}

test "a herd's first cow looks and heads as the drill's would, from the same seed" (seed: Int) {
  (cow, dice) = (deal_herd(seed, 0)[0], deal.roll(seed, 0))
  expect cow.look == dice.look and cow.heading == dice.heading
}

// Where the dice for the drill and for a herd come from. It's a port so that a test can choose the
// cows.
import ./rules/deal { Dice }
import ./rules/herd { Herd, deal_herd }

const seeds = 1 << 48

pub port Chance {
  roll() -> Dice
  roll_herd() -> Herd
}

pub data RandomChance {}

pub RandomChance is Chance {
  fn roll(self) -> Dice {
    // Each half of her has a whole draw of its own, and no draw is thrown away.
    claim Random.below.calls.size == 2
    claim before Random.below(count) { count >= 1 << 48 }
    claim Random.below.calls[0].result is some(looks)
      and Random.below.calls[1].result is some(feet)
      and result == deal.roll(looks, feet)

    deal.roll(Random.below(seeds), Random.below(seeds))
  }

  fn roll_herd(self) -> Herd {
    claim Random.below.calls.size == 2
    claim before Random.below(count) { count >= 1 << 48 }
    claim Random.below.calls[0].result is some(looks)
      and Random.below.calls[1].result is some(feet)
      and result == deal_herd(looks, feet)

    deal_herd(Random.below(seeds), Random.below(seeds))
  }
}

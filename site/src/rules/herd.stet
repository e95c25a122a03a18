// Deals the herd for a check. It's never shown the learner's record, so checks can be compared.
import json { Json }
import random
import ./deal
import ./legs { Heading, leg_at }
import ./look { Look }
import ./signs { Condition, Sign, Signs, faint, obvious }

pub const herd_size = 20

// Unlike a cow in the drill, she can't be a test of a sign.
pub data HerdCow { look: Look, heading: Heading, condition: Condition }
pub HerdCow is Json

pub type Herd = List<HerdCow> where it.size == herd_size

// One seed gives all that shows before they take a step, and the other gives what's in their feet.
pub fn deal_herd(looks_seed: Int, feet_seed: Int) -> Herd {
  List.filled_by(herd_size, index => {
    var looks = random.stream(looks_seed, index), feet = random.stream(feet_seed, index)
    (look, heading) = deal.roll_looks(edit looks)
    HerdCow { look, heading, condition: roll_condition(edit feet) }
  })
}

// Any herd's looks and headings can go with any herd's feet. So if the two seeds are independent,
// no cow's coat or size tells anything about her, or about another cow.
pub proof fn each_seed_keeps_to_its_half_of_the_herd(looks: Int, feet: Int, other: Int) {
  spec herd = deal_herd(looks, feet)
  spec (restyled, reshod) = (deal_herd(other, feet), deal_herd(looks, other))
  claim every index in 0..herd_size {
    restyled[index].condition == herd[index].condition
      and reshod[index].look == herd[index].look
      and reshod[index].heading == herd[index].heading
  }
}

fn roll_condition(edit feet: random.Rng) -> Condition {
  // All of her signs have one strength. Her type says that one of them locates her sore leg.
  spec shown = result.signs()
  claim every sign: Sign {
    shown.strength(sign) == 0 or shown.strength(sign) == shown.strongest()
  }

  if feet.below(4) > 0 { return :sound }
  end = if feet.below(5) == 0 { legs.End.front } else { :hind }
  side = if feet.below(2) == 0 { legs.Side.left } else { :right }
  strength = feet.between(faint, obvious)

  // Each of its three bits is a locating sign, and at least one is set.
  choice = feet.between(1, 7)
  :lame(leg_at(side, end), Signs {
    short_step: if choice & 1 != 0 { strength } else { 0 },
    brief_stance: if choice & 2 != 0 { strength } else { 0 },
    head_nod: if choice & 4 != 0 { strength } else { 0 },
    arched_back: if feet.below(2) == 0 { strength } else { 0 },
  })
}

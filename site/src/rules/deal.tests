import random
import ./skill { Skill }
import ./waits { Waits }

const test_dice = Dice {
  look: Look { name: "Meg", coat: :jersey },
  heading: :leftward,
  answer: :sore(:left_hind),
  is_test: true,
  follows_run: false,
}

test "the first three cows show every sign plainly" {
  expect deal(Skills {}, 2, test_dice).condition.signs()
    == Signs { short_step: 5, brief_stance: 5, head_nod: 5, arched_back: 5 }
  expect deal(Skills {}, 3, test_dice).condition.signs() == Signs { short_step: 5 }
}

test "the sign with the fewest tests goes next, unless a run is being followed up" {
  skills = Skills {
    short_step: Skill { tests: 20, level: 1, hits: 3 },
    brief_stance: Skill { tests: 2, hits: 2 },
    head_nod: Skill { tests: 1 },
    arched_back: Skill { tests: 2, hits: 1 },
  }

  expect deal(skills, 30, test_dice).tested == :head_nod
  expect deal(skills, 30, Dice { ..test_dice, follows_run: true }).tested == :brief_stance
}

test "the sign that has waited longest goes before any other, once it has waited nine tests" {
  skills = Skills {
    short_step: Skill { tests: 60 },
    brief_stance: Skill { tests: 2, hits: 2 },
    arched_back: Skill { tests: 40, level: 1, hits: 3 },
  }

  dice = Dice { ..test_dice, follows_run: each(false, true) }
  tested = [(8, 8), (9, 8), (9, 10)].map(((short_step, arched_back)) => {
    deal(Skills { ..skills, waits: Waits { short_step, arched_back } }, 200, dice).tested
  })

  expect tested[0] == if dice.follows_run { Sign.brief_stance } else { :head_nod }
  expect tested[1] == :short_step and tested[2] == :arched_back
}

test "a test of the arch has a faint trace of the sign that's least mastered" {
  faded = Skill { tests: 6, level: 3 }
  skills = Skills { short_step: faded, brief_stance: Skill { tests: 6 }, head_nod: faded }
  expect deal(skills, 30, test_dice).condition.signs() == Signs { brief_stance: 1, arched_back: 5 }
}

test "a test of the arch doesn't bring along the sign that's leaned on" {
  unread = Skill { tests: 2, recent: [:overlooked, :overlooked] }
  skills = Skills {
    short_step: Skill { tests: 2, hits: 2, recent: [:named, :named] },
    brief_stance: unread,
    head_nod: unread,
  }

  expect skills.lean_on(:short_step)
  expect deal(skills, 30, test_dice).condition.signs() == Signs { brief_stance: 1, arched_back: 5 }
}

test "a test of the arch doesn't bring along a mastered sign while another isn't" {
  mastered = Skill { tests: 15, level: 1, hits: 3 }
  skills = Skills {
    short_step: mastered,
    brief_stance: mastered,
    head_nod: Skill { tests: 15, level: 1 },
  }

  expect deal(skills, 99, test_dice).condition.signs() == Signs { head_nod: 1, arched_back: 5 }
}

fn any_dice(edit rng: random.Rng) -> Dice { roll(rng.below(1 << 48), rng.below(1 << 48)) }

fn traits(cow: Cow) -> List<Text> {
  look = cow.look
  [look.coat.name, "size {look.size}", look.name, "markings {look.markings % 4}", cow.heading.name]
}

test "whatever her coat, size, name or heading, each answer comes up a fifth of the time" {
  var rng = random.new(1), seen = Map<Text, Map<Answer, Int>>()
  for _ in 0..100_000 {
    cow = deal(Skills {}, 10, any_dice(edit rng))
    for feature in traits(cow) {
      seen.get_or_insert(feature, Map()).get_or_insert(cow.condition.answer(), 0) += 1
    }
  }

  expect seen.size == 6 + 23 + 24 + 4 + 2
  for _, counts in seen {
    total = F64(counts.values().sum())
    expect counts.size == 5 and counts.all((_, count) => (F64(count) / total).is_near(0.2, 0.025))
  }
}

test "whatever her looks and heading, a sore leg is as likely to come with each set of signs" {
  // These skills give every die an effect, since the nod is tested only to follow its run.
  skills = Skills { head_nod: Skill { tests: 1, hits: 1 } }
  var rng = random.new(2), seen = Map<Text, Map<(Answer, Sign?), Int>>()
  for _ in 0..100_000 {
    cow = deal(skills, 10, any_dice(edit rng))
    together = "{cow.look.coat.name} {cow.look.size < 100} {cow.heading.name}"
    for feature in traits(cow) + [together] {
      seen.get_or_insert(feature, Map()).get_or_insert((cow.condition.answer(), cow.tested), 0) += 1
    }
  }

  // Each leg's fifth is shared evenly by every sign together, the short step, and the nod.
  expect seen.size == 6 + 23 + 24 + 4 + 2 + 6 * 2 * 2
  for _, counts in seen {
    expect counts.size == 1 + 4 * 3
    total = F64(counts.values().sum())
    for kind, count in counts {
      if kind.0 != :sound { expect (F64(count) / total).is_near(1.0 / 15.0, 0.018) }
    }
  }
}

const mixed_dice = Dice { ..test_dice, is_test: false }
const mastered_skill = Skill { tests: 15, level: 1, hits: 3 }

fn mastering(mastered: [Sign]) -> Skills {
  var skills = Skills {}
  for sign in mastered { skills.at(sign) = mastered_skill }
  skills
}

// The strengths of a mixed cow's step, stance, nod and arch.
fn mixed_strengths(skills: Skills) -> List<Int> {
  shown = deal(skills, 99, mixed_dice).condition.signs()
  Sign.all.map(sign => Int(shown.strength(sign)))
}

test "a mixed cow leaves out each mastered sign" {
  expect mixed_strengths(mastering([:head_nod])) == [5, 5, 0, 5]
  expect mixed_strengths(mastering([:short_step, :arched_back])) == [0, 5, 5, 0]
  expect mixed_strengths(mastering([:short_step, :brief_stance, :arched_back])) == [0, 0, 5, 0]
  expect mixed_strengths(Skills { head_nod: Skill { level: 1, hits: 2 } }) == [5, 5, 1, 5]
}

test "once every locating sign is mastered, she keeps a faint one that he doesn't lean on" {
  var skills = mastering([:short_step, :brief_stance, :head_nod])
  expect mixed_strengths(skills) == [1, 0, 0, 5]
  skills.arched_back = mastered_skill
  expect mixed_strengths(skills) == [1, 0, 0, 0]
  skills.short_step.recent = List.filled(6, skill.Outcome.named)
  skills.head_nod.recent = [:overlooked, :overlooked, :overlooked, :named, :named, :named]
  expect mixed_strengths(skills) == [0, 1, 0, 0]
  skills.brief_stance.recent = skills.short_step.recent
  expect mixed_strengths(skills) == [0, 0, 1, 0]

  // A miss brings one back, and then she has no need of another.
  skills.short_step.count_a_miss()
  expect mixed_strengths(skills) == [1, 0, 0, 0]
}

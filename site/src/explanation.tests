import ./chance { dice_for }
import ./rules/look { model }
import ./rules/progress { Progress }
import ./rules/skill { Level }

test "each sign that she shows is described with its own figures" {
  shown = Signs { short_step: 3, brief_stance: 2, head_nod: 1, arched_back: 5 }
  expect findings(:lame(:right_hind, shown)).map(it => "{it.title}: {it.detail}") == [
    "Short step, moderate: Her right hind steps 58 cm, its partner 86 cm.",
    "Brief stance, slight: Her right hind is down 0.89 s, its partner 1.02 s.",
    "Head nod, faint: Her head dips 4 cm as her right hind takes her weight.",
    "Arched back, obvious: Her spine is raised 18 cm, so she hurts somewhere.",
  ]
  expect findings(:lame(:left_front, Signs { head_nod: 5 })).map(it => it.detail)
    == ["Her head lifts 22 cm as her left front takes her weight."]
  expect findings(:sound).map(it => it.title) == ["No signs"]
}

test "a wrong side is explained by the way that she's walking" {
  condition = Condition.lame(:left_hind, Signs { short_step: 5 })
  expect correction(condition, :sore(:right_hind), :leftward)
    == "Walking leftward, she has her left side toward you, and the sore leg is on the near side."
  expect correction(condition, :sore(:right_hind), :rightward)
    == "Walking rightward, she has her right side toward you, and the sore leg is on the far side."
}

test "a wrong end is explained by a sign that she really shows" {
  expect correction(:lame(:left_hind, Signs { short_step: 5 }), :sore(:left_front), :leftward)
    == "Her hind feet don't match each other, and her other two do."
  expect correction(:lame(:left_hind, Signs { head_nod: 5 }), :sore(:left_front), :leftward)
    == "A head lifts for a sore front foot, and dips for a sore hind."
}

test "someone who missed a nod isn't sent to watch a foot that moves soundly" {
  expect correction(:lame(:left_hind, Signs { head_nod: 5 }), :sound, :leftward)
    == "Play her in slow motion, and watch her head."
}

test "someone who missed every sign is sent to watch them all" {
  shown = Signs { short_step: 5, brief_stance: 5, head_nod: 5, arched_back: 5 }
  expect correction(:lame(:left_hind, shown), :sound, :leftward)
    == "Play her in slow motion, and watch the orange foot, her head and her back."
}

test "every wrong call is corrected, and no other" (condition: Condition, called: Answer) {
  expect (correction(condition, called, :leftward) is none) == (condition.answer() == called)
}

test "a test's result says how far the sign has to go" {
  expect progress_made(Skill {}, Skill { hits: 1 }) == "Get 2 more in a row to make it subtler."
  expect progress_made(Skill { hits: 2 }, Skill { level: 4 })
    == "That's 3 in a row, so it fades from obvious to clear."
  expect progress_made(Skill { level: 1, misses: 1 }, Skill { level: 2 })
    == "That's two misses in a row, so it goes back from faint to slight."
  expect progress_made(Skill { level: 1 }, Skill { level: 1, misses: 1 })
    == "Get 3 in a row to master it."
}

type Run = Int where 0 <= it < hits_to_fade

fn runs(skills: Skills) -> List<Skill> {
  Sign.all.map(sign => Skill { ..skills.at(sign), tests: 0, recent: [] })
}

test "the coaching speaks of a run just when the call has moved one" (
  level: Level,
  hits: Run,
  dealt_at: Level,
  sign: Sign,
  is_test: Bool,
  truth: Answer,
  called: Answer,
  is_first_look: Bool,
) {
  var before = Skills {}
  before.at(sign) = Skill { level, hits }
  condition = signs.condition_of(truth, Signs { short_step: 1 }.changed(sign, dealt_at))
  tested = if is_test and truth != :sound { some(sign) } else { none }
  cow = Cow { look: model, heading: :leftward, condition, tested, dealt_for: before }
  var progress = Progress { skills: before }
  progress.record(cow, called, is_first_look)
  words = coaching(cow, called, is_first_look, before, progress.skills) else ""
  has_moved = runs(progress.skills) != runs(before)
  expect (words.contains("in a row") or words.contains("mastered")) == has_moved
  has_counted = Sign.all.any(it => progress.skills.at(it) != before.at(it))
  expect words.contains("second look") == (has_counted and not has_moved)
  expect words.contains("another tab") == (tested is not none and dealt_at != level)
}

test "a cow whose sign was turned down says so" {
  skills = Skills {
    head_nod: Skill { recent: [:named, :named] },
    short_step: Skill { recent: [:noticed, :noticed] },
  }

  dice = deal.Dice {
    look: model,
    heading: :leftward,
    answer: :sore(:left_hind),
    is_test: false,
    follows_run: false,
  }

  expect coaching(deal.deal(skills, 9, dice), :sound, true, skills, skills)
    == "You lean on the head nod, so she showed you less of that."
  expect coaching(deal.deal(Skills {}, 9, dice), :sound, true, Skills {}, Skills {}) is none
}

test "a false alarm says what it has cost the arched back" {
  is_first_look = each(true, false)
  on_a_run = Skills { arched_back: Skill { level: 4, hits: 2 } }
  cow = Cow {
    look: model,
    heading: :leftward,
    condition: :sound,
    tested: none,
    dealt_for: on_a_run,
  }

  missed_once = Skills { arched_back: Skill { level: 4, misses: 1 } }
  expect coaching(cow, :sore(:left_hind), is_first_look, on_a_run, missed_once)
    == "A false alarm counts as a miss on the arched back. Get 3 in a row to make it subtler."
  expect coaching(cow, :sore(:left_hind), is_first_look, missed_once, Skills {})
    == "A false alarm counts as a miss on the arched back. That's two misses in a row, so it goes back from clear to obvious."
  expect coaching(cow, :sound, is_first_look, on_a_run, on_a_run) is none
}

// Generated skills are seldom mastered or leaned on, so these are built from a few plain choices.
type Standing { level: Level, is_on_a_full_run: Bool, passes_of_two: Int where 0 <= it <= 2 }

fn skills_with(standings: [Standing; 4]) -> Skills {
  var skills = Skills {}
  for i, standing in standings {
    skills.at(Sign.all[i]) = Skill {
      level: if standing.is_on_a_full_run { 1 } else { standing.level },
      hits: if standing.is_on_a_full_run { 3 } else { 2 },
      recent: List.filled_by(2, test => {
        if test < standing.passes_of_two { skill.Outcome.named } else { :overlooked }
      }),
    }
  }

  skills
}

// The signs that are named in the sentences that have this phrase.
fn named_with(words: Str, phrase: Str) -> List<Sign> {
  sentences = words.split('.').list().filter(sentence => sentence.contains(phrase))
  Sign.all.filter(sign => sentences.any(sentence => sentence.contains(sign.words())))
}

test "what's said of a mixed cow is true of her, whatever another tab has done since" (
  at_first: [Standing; 4],
  at_last: [Standing; 4],
  called: Answer,
) {
  (then, now) = (skills_with(at_first), skills_with(at_last))
  cow = deal.deal(then, 99, dice_for(:sore(:left_hind)))
  (shown, words) = (cow.condition.signs(), coaching(cow, called, true, now, now) else "")
  expect named_with(words, "so she left") == Sign.all.filter(sign => shown.strength(sign) == 0)
  expect named_with(words, "less of")
    == Sign.all.filter(sign => 0 < shown.strength(sign) < then.at(sign).level)
  expect named_with(words, "She kept")
    == Sign.all.filter(sign => shown.strength(sign) == 1 and then.at(sign).is_mastered())

  // It's true of him too.
  expect named_with(words, "mastered").all(sign => then.at(sign).is_mastered())
  expect named_with(words, "You've mastered").all(sign => now.at(sign).is_mastered())
  expect named_with(words, "You lean").all(sign => now.lean_on(sign))
}

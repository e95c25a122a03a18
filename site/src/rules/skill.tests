fn after(sign: Sign, outcomes: [Outcome]) -> Skill {
  var skill = Skill {}
  for outcome in outcomes { skill = skill.after_test(sign, outcome, true) }
  skill
}

fn named(times: Size) -> List<Outcome> { List.filled(times, Outcome.named) }

test "a sign fades a level for every three hits in a row, and is mastered after fifteen" {
  expect [2, 3, 5, 6, 12, 30].map(times => after(:head_nod, named(times)).level)
    == [5, 4, 4, 3, 1, 1]
  expect [14, 15, 16].map(times => after(:head_nod, named(times)).is_mastered())
    == [false, true, true]
}

test "one miss breaks a run, and two in a row bring the sign back a level" {
  expect after(:head_nod, [:named, :named, :noticed, :named]).level == 5
  expect after(:head_nod, named(6) + [:overlooked, :named, :overlooked]).level == 3
  expect after(:head_nod, named(6) + [:overlooked, :noticed]).level == 4
}

test "the wrong leg passes a test of the arched back, and of nothing else" {
  expect Sign.all.map(sign => after(sign, [:noticed, :noticed, :noticed]).level) == [5, 5, 5, 4]
}

test "a pass after a second look joins the last six tests, and moves neither level nor run" {
  skill = each(Skill { hits: 2 }, Skill { level: 4, misses: 1 }, Skill { level: 1, hits: 2 })
  (sign, outcome) = each((Sign.head_nod, Outcome.named), (Sign.arched_back, Outcome.noticed))
  expect skill.after_test(sign, outcome, false) == Skill { ..skill, tests: 1, recent: [outcome] }
}

test "a failed test counts the same after a second look" {
  skill = each(Skill { hits: 2 }, Skill { level: 4, misses: 1 }, Skill { level: 1, hits: 3 })
  outcome = each(Outcome.noticed, Outcome.overlooked)
  expect skill.after_test(:head_nod, outcome, false) == skill.after_test(:head_nod, outcome, true)
}

test "only the last six tests are remembered" {
  skill = after(:short_step, [:overlooked, :noticed] + named(5))
  expect skill.tests == 7 and skill.recent == [:noticed] + named(5)
}

fn leaned_on(skills: Skills) -> List<Sign> { Sign.all.filter(sign => skills.lean_on(sign)) }

test "a sign is leaned on once it's read far better than another" {
  var skills = Skills { head_nod: after(:head_nod, named(2)) }
  expect leaned_on(skills) == []
  skills.short_step = after(:short_step, [:overlooked])
  expect leaned_on(skills) == []
  skills.short_step = after(:short_step, [:overlooked, :named])
  expect leaned_on(skills) == [:head_nod]
  expect Sign.all.map(sign => skills.level_in_a_mix(sign)) == [5, 5, 3, 5]
  skills.short_step = after(:short_step, [:overlooked, :named, :named])
  expect leaned_on(skills) == []
}

test "passes after a second look count toward leaning" {
  var skills = Skills { short_step: after(:short_step, [:overlooked, :overlooked]) }
  for _ in 0..2 {
    skills.head_nod = skills.head_nod.after_test(:head_nod, :named, false)
  }

  expect leaned_on(skills) == [:head_nod] and skills.head_nod.level == 5
}

test "the arch is leaned on only by someone who passes cows as sound without it" {
  var skills = Skills { arched_back: after(:arched_back, [:noticed, :noticed]) }
  skills.head_nod = after(:head_nod, [:noticed, :noticed])
  expect leaned_on(skills) == []
  skills.head_nod = after(:head_nod, [:overlooked, :overlooked])
  expect leaned_on(skills) == [:arched_back]
}

test "any sign can be leaned on, over any other that locates the leg" {
  for sign in Sign.all {
    for other in Sign.all.filter(other => other != sign) {
      var skills = Skills {}
      skills.at(sign) = after(sign, named(2))
      skills.at(other) = after(other, [:overlooked, :overlooked])
      expect leaned_on(skills) == if other == :arched_back { [] } else { [sign] }
      expect skills.level_in_a_mix(sign) == if other == :arched_back { 5 } else { 3 }
    }
  }
}

// A record of this many tests of a sign, of which the first few were passed.
fn scored(passed: Size, tests: Size) -> Skill {
  Skill { recent: List.filled_by(tests, i => if i < passed { Outcome.named } else { :noticed }) }
}

fn leans_on_stance(stance: Skill, nod: Skill) -> Bool {
  Skills { brief_stance: stance, head_nod: nod }.lean_on(:brief_stance)
}

test leans_on_stance {
  scored(4, 6), scored(1, 6) => true
  scored(3, 4), scored(1, 4) => true
  scored(1, 2), scored(0, 6) => true
  scored(4, 5), scored(2, 6) => false  // A lead of 47 points is the nearest that falls short.
  scored(1, 1), scored(0, 6) => false
  scored(6, 6), scored(0, 1) => false
}

test "some sign that locates the leg is always left at its own level" (skills: Skills) {
  expect Sign.all.any(sign => sign.locates and not skills.lean_on(sign))
}

test "struggling with a faded sign doesn't count as leaning on a plainer one" {
  var skills = Skills { short_step: after(:short_step, named(2)) }
  skills.head_nod = Skill { level: 2, recent: [:overlooked, :overlooked] }
  expect leaned_on(skills) == []
}

pub fn after(sign: Sign, outcomes: [Outcome]) -> Skill {
  var skill = Skill {}
  for outcome in outcomes { skill = skill.after_test(sign, outcome, true) }
  skill
}

pub fn named(times: Size) -> List<Outcome> { List.filled(times, Outcome.named) }

test "a sign fades a level for every three hits in a row, and is mastered after fifteen" {
  expect [2, 3, 5, 6, 12, 30].map(times => after(:head_nod, named(times)).level)
    == [5, 4, 4, 3, 1, 1]
  expect [14, 15, 16].map(times => after(:head_nod, named(times)).is_mastered())
    == [false, true, true]
}

test "one miss breaks a run, and two in a row bring the sign back a level" {
  expect after(:head_nod, [:named, :named, :noticed, :named]).level == 5
  expect after(:head_nod, named(6) + [:overlooked, :named, :overlooked]).level == 3
  expect after(:head_nod, named(6) + [:overlooked, :noticed]).level == 4
}

test "the wrong leg passes a test of the arched back, and of nothing else" {
  expect Sign.all.map(sign => after(sign, [:noticed, :noticed, :noticed]).level) == [5, 5, 5, 4]
}

test "a pass after a second look joins the last six tests, and moves neither level nor run" {
  skill = each(Skill { hits: 2 }, Skill { level: 4, misses: 1 }, Skill { level: 1, hits: 2 })
  (sign, outcome) = each((Sign.head_nod, Outcome.named), (Sign.arched_back, Outcome.noticed))
  expect skill.after_test(sign, outcome, false) == Skill { ..skill, tests: 1, recent: [outcome] }
}

test "a failed test counts the same after a second look" {
  skill = each(Skill { hits: 2 }, Skill { level: 4, misses: 1 }, Skill { level: 1, hits: 3 })
  outcome = each(Outcome.noticed, Outcome.overlooked)
  expect skill.after_test(:head_nod, outcome, false) == skill.after_test(:head_nod, outcome, true)
}

test "only the last six tests are remembered" {
  skill = after(:short_step, [:overlooked, :noticed] + named(5))
  expect skill.tests == 7 and skill.recent == [:noticed] + named(5)
}

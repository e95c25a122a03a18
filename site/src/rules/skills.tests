import ./skill { after, named }

fn leaned_on(skills: Skills) -> List<Sign> { Sign.all.filter(sign => skills.lean_on(sign)) }

test "a sign is leaned on once it's read far better than another" {
  var skills = Skills { head_nod: after(:head_nod, named(2)) }
  expect leaned_on(skills) == []
  skills.short_step = after(:short_step, [:overlooked])
  expect leaned_on(skills) == []
  skills.short_step = after(:short_step, [:overlooked, :named])
  expect leaned_on(skills) == [:head_nod]
  expect Sign.all.map(sign => skills.level_in_a_mix(sign)) == [5, 5, 3, 5]
  skills.short_step = after(:short_step, [:overlooked, :named, :named])
  expect leaned_on(skills) == []
}

test "passes after a second look count toward leaning" {
  var skills = Skills { short_step: after(:short_step, [:overlooked, :overlooked]) }
  for _ in 0..2 {
    skills.head_nod = skills.head_nod.after_test(:head_nod, :named, false)
  }

  expect leaned_on(skills) == [:head_nod] and skills.head_nod.level == 5
}

test "the arch is leaned on only by someone who passes cows as sound without it" {
  var skills = Skills { arched_back: after(:arched_back, [:noticed, :noticed]) }
  skills.head_nod = after(:head_nod, [:noticed, :noticed])
  expect leaned_on(skills) == []
  skills.head_nod = after(:head_nod, [:overlooked, :overlooked])
  expect leaned_on(skills) == [:arched_back]
}

test "any sign can be leaned on, over any other that locates the leg" {
  for sign in Sign.all {
    for other in Sign.all.filter(other => other != sign) {
      var skills = Skills {}
      skills.at(sign) = after(sign, named(2))
      skills.at(other) = after(other, [:overlooked, :overlooked])
      expect leaned_on(skills) == if other == :arched_back { [] } else { [sign] }
      expect skills.level_in_a_mix(sign) == if other == :arched_back { 5 } else { 3 }
    }
  }
}

// A record of this many tests of a sign, of which the first few were passed.
fn scored(passed: Size, tests: Size) -> Skill {
  Skill { recent: List.filled_by(tests, i => if i < passed { Outcome.named } else { :noticed }) }
}

fn leans_on_stance(stance: Skill, nod: Skill) -> Bool {
  Skills { brief_stance: stance, head_nod: nod }.lean_on(:brief_stance)
}

test leans_on_stance {
  scored(4, 6), scored(1, 6) => true
  scored(3, 4), scored(1, 4) => true
  scored(1, 2), scored(0, 6) => true
  scored(4, 5), scored(2, 6) => false  // A lead of 47 points is the nearest that falls short.
  scored(1, 1), scored(0, 6) => false
  scored(6, 6), scored(0, 1) => false
}

test "some sign that locates the leg is always left at its own level" (skills: Skills) {
  expect Sign.all.any(sign => sign.locates and not skills.lean_on(sign))
}

test "struggling with a faded sign doesn't count as leaning on a plainer one" {
  var skills = Skills { short_step: after(:short_step, named(2)) }
  skills.head_nod = Skill { level: 2, recent: [:overlooked, :overlooked] }
  expect leaned_on(skills) == []
}

// How well someone reads all four signs, and how long each has waited for a test.
import json { Json }
import ./signs { Sign, Strength, faint }
import ./skill { Outcome, Skill }
import ./waits { Waits }

part leaning, mixed_cows

pub data Skills {
  short_step: Skill = Skill {},
  brief_stance: Skill = Skill {},
  head_nod: Skill = Skill {},
  arched_back: Skill = Skill {},
  waits: Waits = Waits {},
}

pub Skills is Json

pub fn Skills.at(self, sign: Sign) -> edit Skill {
  match sign {
    :short_step => @short_step
    :brief_stance => @brief_stance
    :head_nod => @head_nod
    :arched_back => @arched_back
  }
}

// Of the signs that locate a leg, this is the one that's least likely to give her away.
pub fn least_mastered_locator(skills: Skills) -> Sign {
  claim result.locates and is_least_help(skills, result)

  proof some_locating_sign_is_left(skills)
  var weakest = Sign.short_step
  if is_less_mastered(skills, :brief_stance, weakest) { weakest = :brief_stance }
  if is_less_mastered(skills, :head_nod, weakest) { weakest = :head_nod }
  weakest
}

fn is_less_mastered(skills: Skills, sign: Sign, other: Sign) -> Bool {
  (own, rival) = (skills.at(sign), skills.at(other))
  if own.level != rival.level { return own.level > rival.level }
  if skills.lean_on(sign) != skills.lean_on(other) { return skills.lean_on(other) }
  own.hits < rival.hits
}

pub spec fn is_least_help(skills: Skills, trace: Sign) -> Bool {
  not skills.lean_on(trace) and every other: Sign {
    (chosen, passed_over) = (skills.at(trace), skills.at(other))
    if other.locates {
      passed_over.level < chosen.level
        or (passed_over.level == chosen.level
          and (skills.lean_on(other) or passed_over.hits >= chosen.hits))
    }
  }
}

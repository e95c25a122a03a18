// The signs of lameness, and which sets of them a cow can show.
import json { Json }
import ./legs { Answer, Leg }

// An arched back says that she hurts, but not where. Each of the others locates the sore leg.
pub table Sign | label: Str     | locates: Bool {
  short_step   | "Short step"   | true
  brief_stance | "Brief stance" | true
  head_nod     | "Head nod"     | true
  arched_back  | "Arched back"  | false
}

pub fn Sign.words(self) -> Text { @label.lower_ascii() }

pub const faint = 1
pub const obvious = 5

// How strongly a sign shows, where 0 is not at all.
pub type Strength = Int where 0 <= it <= obvious

pub table strength_word(strength: Strength) -> Str {
  0    => "absent"
  1    => "faint"
  2    => "slight"
  3    => "moderate"
  4    => "clear"
  else => "obvious"
}

pub data Signs {
  short_step: Strength = 0,
  brief_stance: Strength = 0,
  head_nod: Strength = 0,
  arched_back: Strength = 0,
}

pub Signs is Json

pub fn Signs.strength(self, sign: Sign) -> Strength {
  match sign {
    :short_step => @short_step
    :brief_stance => @brief_stance
    :head_nod => @head_nod
    :arched_back => @arched_back
  }
}

pub fn Signs.strongest(self) -> Strength {
  claim every sign: Sign { @strength(sign) <= result }
  claim any sign: Sign { @strength(sign) == result }

  max(max(@short_step, @brief_stance), max(@head_nod, @arched_back))
}

pub fn Signs.changed(self, sign: Sign, strength: Strength) -> Signs {
  claim every other: Sign {
    result.strength(other) == if other == sign { strength } else { @strength(other) }
  }

  match sign {
    :short_step => Signs { ..self, short_step: strength }
    :brief_stance => Signs { ..self, brief_stance: strength }
    :head_nod => Signs { ..self, head_nod: strength }
    :arched_back => Signs { ..self, arched_back: strength }
  }
}

pub fn Signs.locate_a_leg(self) -> Bool {
  claim result == any sign: Sign { sign.locates and @strength(sign) > 0 }

  @short_step > 0 or @brief_stance > 0 or @head_nod > 0
}

// The signs of a lame cow, which always include one that says which leg is sore.
pub type Limp = Signs where it.locate_a_leg()

// Sets one sign's strength, except that her last locating sign can't go below faint.
pub fn adjusted(limp: Limp, sign: Sign, strength: Strength) -> Limp {
  spec wanted = limp.changed(sign, strength)
  claim result == if wanted.locate_a_leg() { wanted } else { limp.changed(sign, faint) }

  Limp.of(limp.changed(sign, strength)) else limp.changed(sign, faint)
}

pub type Condition = sound | lame(leg: Leg, signs: Limp)
pub Condition is Json

pub fn Condition.answer(self) -> Answer {
  if self is :lame(leg, _) { :sore(leg) } else { :sound }
}

pub fn Condition.signs(self) -> Signs {
  if self is :lame(_, signs) { signs } else { Signs {} }
}

pub fn condition_of(answer: Answer, limp: Limp) -> Condition {
  claim result.answer() == answer
  claim result.signs() == if answer == :sound { Signs {} } else { limp }

  if answer is :sore(leg) { :lame(leg, limp) } else { :sound }
}

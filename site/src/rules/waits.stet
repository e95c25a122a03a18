// How long each sign has gone without a test, so that any twelve tests in a row include every sign.
import json { Json }
import ./signs { Sign }

// A sign is overdue once this many tests of other signs have been called since its own. Up to three
// signs can fall due together, and the last of them is then the twelfth test.
pub const overdue = 9

pub data Waits {
  short_step: Size = 0,
  brief_stance: Size = 0,
  head_nod: Size = 0,
  arched_back: Size = 0,
}

pub Waits is Json

pub fn Waits.at(self, sign: Sign) -> Size {
  match sign {
    :short_step => @short_step
    :brief_stance => @brief_stance
    :head_nod => @head_nod
    :arched_back => @arched_back
  }
}

pub fn Waits.after_test(self, tested: Sign) -> Waits {
  claim every sign: Sign {
    result.at(sign) == if sign == tested { 0 } else { @at(sign) + 1 }
  }

  Waits {
    short_step: if tested == :short_step { 0 } else { @short_step + 1 },
    brief_stance: if tested == :brief_stance { 0 } else { @brief_stance + 1 },
    head_nod: if tested == :head_nod { 0 } else { @head_nod + 1 },
    arched_back: if tested == :arched_back { 0 } else { @arched_back + 1 },
  }
}

// The sign that has waited longest, if it can wait no longer.
pub fn Waits.most_overdue(self) -> Sign? {
  claim (result is none) == every sign: Sign { @at(sign) < 9 }
  claim if result is some(longest) {
    every sign: Sign { @at(sign) <= @at(longest) }
  }

  Sign.all.filter(sign => @at(sign) >= overdue).max_by(sign => @at(sign))
}

// How strongly each sign shows on a mixed cow, which is a lame cow in the drill who isn't a test.
part of skills

// What becomes of a sign on her. A mastered sign is `kept` if she'd otherwise have nothing to show
// which leg is sore.
pub type Treatment = at_its_level | left_out | kept | turned_down

pub fn Skills.treatment(self, sign: Sign) -> Treatment {
  if @at(sign).is_mastered() {
    needs_one = Sign.all.all(other => not other.locates or @at(other).is_mastered())
    return if needs_one and sign == least_mastered_locator(self) { :kept } else { :left_out }
  }

  if @lean_on(sign) and @at(sign).level > faint { :turned_down } else { :at_its_level }
}

pub const leaning_penalty = 2

// How strongly a sign shows on a mixed cow.
pub fn Skills.level_in_a_mix(self, sign: Sign) -> Strength {
  claim result <= @at(sign).level

  // A mastered sign is left out, unless it's the one that she needs, and no other sign ever is.
  spec needs_it = @has_mastered_every_locator() and sign == least_mastered_locator(self)
  claim if @at(sign).is_mastered() {
    result == if needs_it { faint } else { 0 }
  } else {
    result > 0
  }

  claim if not @at(sign).is_mastered() {
    (result < @at(sign).level) == (@lean_on(sign) and @at(sign).level > faint)
  }

  claim if @lean_on(sign) and not @at(sign).is_mastered() { result == max(@at(sign).level - 2, 1) }

  level = @at(sign).level
  match @treatment(sign) {
    :at_its_level | :kept => level
    :turned_down => max(level - leaning_penalty, faint)
    :left_out => 0
  }
}

pub spec fn Skills.has_mastered_every_locator(self) -> Bool {
  @short_step.is_mastered() and @brief_stance.is_mastered() and @head_nod.is_mastered()
}

// Nobody can coast on one sign. Someone who finds every leg by it, and sees nothing wrong when
// another is just as plain, is shown less of it.
pub proof fn a_crutch_is_taken_away(skills: Skills, crutch: Sign, unseen: Sign) {
  spec (good, bad) = (skills.at(crutch), skills.at(unseen))

  require unseen != :arched_back, faint < good.level <= bad.level
  require good.recent.size >= 2, good.recent.all(outcome => outcome == :named)
  require bad.recent.size >= 2, bad.recent.all(outcome => outcome == :overlooked)

  claim skills.level_in_a_mix(crutch) < good.level
}

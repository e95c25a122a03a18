// Shows how far a sign has faded, as a row of shrinking bars that are filled down to its level.
import ../rules/signs { faint, obvious, strength_word }
import ../rules/skill { Skill }

pub view LevelMeter(skill: Skill) {
  <span class="meter">
    <span class="bars" aria-hidden="true">
      for faded in 0..=obvious - faint {
        level = obvious - faded
        <span class.reached={level >= skill.level} style.height="{level * 20}%"></span>
      }
    </span>
    <span class="level">
      if skill.is_mastered() { "mastered" } else { {strength_word(skill.level)} }
    </span>
  </span>
}

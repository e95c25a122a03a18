import ./helpers/examples { example_herd }
import ./rules/legs { Answer, Heading }
import ./rules/look { Look, model }

pub fn dice_for(
  answer: Answer,
  heading: Heading = :rightward,
  look: Look = model,
  is_test: Bool = false,
) -> Dice {
  Dice { look, heading, answer, is_test, follows_run: false }
}

// Gives whichever dice and herd the test last chose.
pub shared type LoadedDice { pub dice: Dice = dice_for(:sound), pub herd: Herd = example_herd() }

pub LoadedDice is Chance {
  fn roll(self) -> Dice { @dice }
  fn roll_herd(self) -> Herd { @herd }
}

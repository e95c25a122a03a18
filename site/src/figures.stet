// The words for a check's figures.
import ./rules/score { Score, Share }

pub table Figure | label: Str         | detail: Str              | if_none: Str {
  caught         | "Lame cows caught" | "Called lame on any leg" | "No cow was lame"
  correct_legs   | "Correct leg"      | "Among those caught"     | "No lame cow was caught"
  false_alarms   | "False alarms"     | "Among the sound cows"   | "No cow was sound"
}

pub fn Figure.words(self, score: Score) -> Text {
  share = match self {
    :caught => score.caught
    :correct_legs => score.correct_legs
    :false_alarms => score.false_alarms
  }

  share_words(share, @if_none)
}

pub fn share_words(share: Share, if_none: Str) -> Text {
  if share.among == 0 { if_none } else { "{share.count} of {share.among}" }
}

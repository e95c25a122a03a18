// The words that explain a cow, once she has been called.
import ./rules/deal { Cow }
import ./rules/gait { Gait, gait_of }
import ./rules/legs { Answer, Heading, Leg, judge }
import ./rules/marking { is_overtaken }
import ./rules/signs { Condition, Sign, Signs, strength_word }
import ./rules/skill { Skill, hits_to_fade, outcome_of }
import ./rules/skills { Skills, Treatment }

pub data Finding { key title: Text, detail: Text }

// What there was to see, in the same figures as the chart.
pub fn findings(condition: Condition) -> List<Finding> {
  walk = gait_of(condition)
  :lame(sore, shown) = condition else {
    detail =
      "Each foot is down for {time_down(walk, :left_front)} and steps {walk.step(:left_front)} cm."
        + " Her head is steady and her back is level."
    return [Finding { title: "No signs", detail }]
  }

  Sign.all.filter(sign => shown.strength(sign) > 0).map(sign => Finding {
    title: "{sign.label}, {strength_word(shown.strength(sign))}",
    detail: evidence(walk, sore, sign),
  })
}

fn time_down(walk: Gait, leg: Leg) -> Text { "{walk.footfall(leg).seconds_down().to_fixed(2)} s" }

fn evidence(walk: Gait, sore: Leg, sign: Sign) -> Text {
  (her_leg, partner) = ("Her {sore.words()}", sore.partner())
  match sign {
    :short_step => "{her_leg} steps {walk.step(sore)} cm, its partner {walk.step(partner)} cm."
    :brief_stance =>
      "{her_leg} is down {time_down(walk, sore)}, its partner {time_down(walk, partner)}."
    :head_nod => "Her head {nod_words(walk)} as her {sore.words()} takes her weight."
    :arched_back => "Her spine is raised {walk.arch} cm, so she hurts somewhere."
  }
}

pub fn nod_words(walk: Gait) -> Text {
  "{if walk.nod.lift > 0 { "lifts" } else { "dips" }} {walk.nod.lift.abs()} cm"
}

// What would have put a wrong call right. `heading` is the way that she's walking now.
pub fn correction(condition: Condition, called: Answer, heading: Heading) -> Text? {
  :lame(sore, shown) = condition else {
    picked = try called.leg()
    return "Her {picked.words()} moves just as her {picked.partner().words()} does."
  }

  which_end = if shown.head_nod > 0 {
    "A head lifts for a sore front foot, and dips for a sore hind."
  } else {
    "Her {sore.end.name} feet don't match each other, and her other two do."
  }

  match judge(condition.answer(), called) {
    :correct | :false_alarm => none
    :wrong_side => which_side(sore, heading)
    :wrong_end => which_end
    :diagonal => "{which_end} {which_side(sore, heading)}"
    :missed => "Play her in slow motion, and watch {listed(parts_to_watch(shown))}."
  }
}

fn parts_to_watch(shown: Signs) -> List<Text> {
  var parts = List<Text>()
  if shown.short_step > 0 or shown.brief_stance > 0 { parts.push("the orange foot") }
  if shown.head_nod > 0 { parts.push("her head") }
  if shown.arched_back > 0 { parts.push("her back") }
  parts
}

// Joins them as in "a, b and c".
fn listed(items: [Text]) -> Text {
  if items.size < 3 { return items.join(" and ") }
  "{items[..items.size - 1].join(", ")} and {items[items.size - 1]}"
}

fn which_side(sore: Leg, heading: Heading) -> Text {
  place = if sore.side == heading.near_side() { "near" } else { "far" }
  "Walking {heading.name}, she has her {heading.near_side().name} side toward you, and the sore leg is on the {place} side."
}

// What this cow was for, and what the call has changed.
pub fn coaching(
  cow: Cow,
  called: Answer,
  is_first_look: Bool,
  before: Skills,
  after: Skills,
) -> Text? {
  if cow.tested is some(sign) {
    if is_overtaken(cow, sign, before) {
      return "{purpose(sign)} It changed strength in another tab, so she doesn't count toward it."
    }

    if not is_first_look and outcome_of(judge(cow.condition.answer(), called)).reads(sign) {
      level = strength_word(after.at(sign).level)
      return "{purpose(sign)} You took a second look, so it stays {level} and your run is unchanged."
    }

    return "{purpose(sign)} {progress_made(before.at(sign), after.at(sign))}"
  }

  if cow.condition == :sound {
    if after.arched_back == before.arched_back { return none }
    standing = progress_made(before.arched_back, after.arched_back)
    return "A false alarm counts as a miss on the arched back. {standing}"
  }

  sentences = Treatment.all.filter_map(treatment => treatment_words(cow, treatment, after))
  if sentences.is_empty() { none } else { sentences.join(" ") }
}

// Names the signs that this mixed cow had treated in this way, and says why. The reason is put in
// the past if it no longer holds `now`, which takes another tab.
fn treatment_words(cow: Cow, treatment: Treatment, now: Skills) -> Text? {
  treated = Sign.all.filter(sign => cow.dealt_for.treatment(sign) == treatment)
  if treated.is_empty() { return none }
  names = listed(treated.map(sign => "the {sign.words()}"))
  match treatment {
    :at_its_level => none
    :left_out => {
      you_have = if treated.all(sign => now.at(sign).is_mastered()) { "You've" } else { "You had" }
      "{you_have} mastered {names}, so she left {if treated.size == 1 { "it" } else { "them" }} out."
    }
    :kept => "She kept {names}, faint, since a lame cow always shows which leg is sore."
    :turned_down => {
      you_lean = if treated.all(sign => now.lean_on(sign)) {
        "You lean"
      } else {
        "You were leaning"
      }

      "{you_lean} on {names}, so she showed you less of that."
    }
  }
}

fn purpose(sign: Sign) -> Text {
  if sign.locates { return "She tested the {sign.words()} alone." }
  "She tested the {sign.words()}, so calling any leg passes."
}

fn progress_made(before: Skill, after: Skill) -> Text {
  (was, now) = (strength_word(before.level), strength_word(after.level))
  if after.level < before.level {
    return "That's {hits_to_fade} in a row, so it fades from {was} to {now}."
  }

  if after.level > before.level {
    return "That's two misses in a row, so it goes back from {was} to {now}."
  }

  if after.is_mastered() { return "You've mastered it at its faintest." }
  goal = if after.level == signs.faint { "master it" } else { "make it subtler" }
  if after.hits == 0 { return "Get {hits_to_fade} in a row to {goal}." }
  "Get {hits_to_fade - after.hits} more in a row to {goal}."
}

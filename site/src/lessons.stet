// What the page teaches about each sign.
import ./rules/signs { Sign }

pub table what_to_watch(sign: Sign) -> Str {
  :short_step   => "The sore foot lands short. A sound hind foot lands in its front foot's print."
  :brief_stance => "The sore foot is put down late and snatched up early."
  :head_nod     => "Her head lifts as a sore front takes her weight, and dips as a sore hind does."
  :arched_back  => "It says that she hurts, but never where."
}

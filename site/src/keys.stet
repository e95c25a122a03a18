// The keys of the drill and the herd check, which let someone answer without looking away from the
// cow.
import widgets/shortcuts { Command, Keys }
import ./checking
import ./round
import ./rules/legs { Answer, answers }

pub type Action = call(Answer) | next_cow | walk_back | pause

// The four keys for the legs lie in a square, as her feet do.
pub table keys_for(action: Action) -> Keys {
  :call(:sore(:left_front))  => "q"
  :call(:sore(:right_front)) => "w"
  :call(:sore(:left_hind))   => "a"
  :call(:sore(:right_hind))  => "s"
  :call(:sound)              => "x"
  :next_cow                  => "n"
  :walk_back                 => "b"
  :pause                     => "p"
}

fn command(action: Action, label: Str) -> Command<Action> {
  Command { id: action, label, keys: keys_for(action) }
}

const commands: List<Command<Action>> = answers.map(
  answer => command(:call(answer), answer.label())
)
  + [
    command(:next_cow, "Next cow"), command(:walk_back, "Walk her back"),
    command(:pause, "Pause or play"),
  ]

var listener = shortcuts.Listener()

pub fn press_in_drill(event: KeyEvent) {
  pressed = @listener.press(event, commands) else return
  match pressed {
    :call(answer) => round.call(answer)
    :next_cow => round.send_next_cow()
    :walk_back => round.walk_her_back()
    :pause => round.toggle_pause()
  }
}

pub fn press_in_check(event: KeyEvent) {
  pressed = @listener.press(event, commands) else return
  match pressed {
    :call(answer) => checking.call(answer)
    :next_cow => checking.go_on()
    :walk_back | :pause => {}
  }
}

// Shows a button's key on it, without adding to the button's name.
pub view Hint(of: Action) {
  <span class="key-hint" aria-hidden="true"><shortcuts.KeyCaps keys={keys_for(of)}/></span>
}

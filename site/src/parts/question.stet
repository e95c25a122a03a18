// The panel where a cow is called, in the drill and in a check.
import ../keys
import ../rules/legs { Answer }
import ./pad { Pad }
import ./unread_notice { UnreadNotice }

// `children` goes at its foot.
pub view Question(title: Str, subtitle: Str, can_call: Bool, on.call: Answer, children: view()) {
  <aside class="panel">
    <hgroup>
      <h2>{title}</h2>
      <p>{subtitle}</p>
    </hgroup>
    <Pad label="Your call" truth={none} is_locked={not can_call} on.pick={on.call(value)}>
      view hint(answer) { <keys.Hint of={:call(answer)}/> }
    </Pad>
    // It's below the answers, so that they don't move when it goes.
    <UnreadNotice/>
    <p class="muted">"Answer with her own left and right, whichever way she's walking."</p>
    children()
  </aside>
}

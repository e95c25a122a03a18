// The report on a finished check: its figures, its trim list, and any cow's replay.
import fields
import icons { Icon }
import extra/data_table
import ./figures { Figure }
import ./parts/findings { Findings }
import ./parts/playback { Playback }
import ./parts/replay { Replay }
import ./parts/verdict_heading { VerdictHeading }
import ./rules/check { CalledCow }
import ./rules/legs { Verdict }
import ./rules/score { truth, verdict }

pub view Report(cows: List<CalledCow>, on.start_another) {
  var chosen: Int? = none
  live figures = score.score(cows)

  fn choose(number: Int) {
    @chosen = number
    Window.focus("chosen-cow")
    Window.scroll_to("replay")
  }

  <div class="report">
    <section class="panel">
      <h2 id="report" tabindex="-1">"Your report on this herd"</h2>
      <dl class="figures">
        for figure in Figure.all {
          <div>
            <dt>{figure.label}</dt>
            <dd>{figure.words(@figures)}</dd>
            <dd class="muted">{figure.detail}</dd>
          </div>
        }
      </dl>
    </section>
    <div class="lists fitted">
      <section class="panel trim-list">
        <CowList
          title="Your trim list"
          if_empty="Your trim list is empty, since you called no cow lame."
          cows={score.trim_list(cows)}
          has_marks={true}
          on.choose={choose(value)}
        />
      </section>
      <section class="panel missed">
        <CowList
          title="Lame cows you missed"
          if_empty="You missed no lame cow."
          cows={score.missed(cows)}
          on.choose={choose(value)}
        />
      </section>
    </div>
    <section class="panel">
      <h2>"See any cow again"</h2>
      <div class="herd">
        for one in cows {
          <button
            aria-label="See cow {one.number}"
            aria-pressed={@chosen == one.number}
            on.click={choose(one.number)}
          >
            {one.number}
          </button>
        }
      </div>
    </section>
    if @chosen is some(number) { <ChosenCow key={number} one={cows[number - 1]}/> }
    <footer>
      <p class="muted">"This report stays until you start another check."</p>
      <button class="primary" on.click={on.start_another()}>"Start another check"</button>
    </footer>
  </div>
}

data Row { number: Int, cow: Text, called: Text, truth: Text, verdict: Verdict }
Row is fields.Fields

view CowList(
  title: Str,
  if_empty: Str,
  cows: List<CalledCow>,
  has_marks: Bool = false,
  on.choose: Int,
) {
  live columns = [
    data_table.column("cow", "Cow", sortable: false, width: 56),
    data_table.column("called", "Your call", sortable: false, width: 80),
    data_table.column("truth", "She was", sortable: false, width: 80),
    data_table.column("verdict", "Verdict", sortable: false, hidden: not has_marks, width: 48),
  ]
  live table = data_table.table(
    cows.map(one => Row {
      number: one.number,
      cow: "Cow {one.number}",
      called: one.called.label(),
      truth: truth(one).label(),
      verdict: verdict(one),
    }),
    it => it.cow,
    @columns,
    is_paged: false,
  )

  <h2>{title}</h2>
  if cows.is_empty() {
    <p class="muted">{if_empty}</p>
  } else {
    <data_table.Table table={@table} label={title} cards={false}>
      view header(index, column) {
        if column.field == "verdict" {
          <th scope="col"><span class="sr-only">{column.label}</span></th>
        } else {
          <data_table.Header table={@table} index={index} column={column}/>
        }
      }
      view cell(row, field) {
        if field == "cow" {
          <button class="link" on.click={on.choose(row.number)}>{row.cow}</button>
        } else if field == "verdict" {
          <Mark of={row.verdict}/>
        } else {
          {@table.cell_text(row, field)}
        }
      }
    </data_table.Table>
  }
}

view Mark(of: Verdict) {
  <span class="mark" class.correct={of == :correct} role="img" aria-label={of.label}>
    <Icon name={if of == :correct { icons.check } else { icons.x }}/>
  </span>
}

view ChosenCow(one: CalledCow) {
  var heading = one.cow.heading
  var clock = Playback {}

  <div id="replay" class="workbench">
    <Replay
      condition={one.cow.condition}
      look={one.cow.look}
      heading={edit @heading}
      playback={edit @clock}
    />
    <aside class="panel">
      <VerdictHeading
        id="chosen-cow"
        tabindex="-1"
        name="Cow {one.number}"
        truth={truth(one)}
        called={one.called}
        afterword="You called her {one.called.label().lower_ascii()}."
      />
      <Findings condition={one.cow.condition}/>
    </aside>
  </div>
}

// Which answers the learner takes for which, as a map of the four feet and as a table.
import fields
import icons { Icon }
import extra/data_table
import ./lessons
import ./picture/point { Point, at }
import ./rules/legs { Answer, Leg, Verdict, answers }
import ./rules/progress { Call, Progress }

pub view Confusions(progress: Progress) {
  <section class="panel confusions">
    <h2>"What you mix up"</h2>
    if progress.habit() is some(habit) {
      <p class="tip habit">
        <Icon name={icons.graduation_cap}/>
        <span>
          <strong>
            "{habit.label}, {progress.lately(habit)} times in your last {progress.recent.size} cows. "
          </strong>
          {lessons.advice(habit)}
        </span>
      </p>
    }
    <div class="views">
      <FootMap progress={progress}/>
      <dl class="kinds">
        for verdict in Verdict.all if verdict != :correct {
          <div class={verdict.name}><dt>{verdict.label}</dt><dd>{progress.total(verdict)}</dd></div>
        }
      </dl>
      <CallTable progress={progress}/>
    </div>
  </section>
}

// The lines of the map. `along` is where a line's count sits, which keeps the diagonals' apart.
table Link | from: Leg    | to: Leg      | along: F64 {
  fronts   | :left_front  | :right_front | 0.5
  hinds    | :left_hind   | :right_hind  | 0.5
  lefts    | :left_front  | :left_hind   | 0.5
  rights   | :right_front | :right_hind  | 0.5
  falling  | :left_front  | :right_hind  | 0.33
  rising   | :right_front | :left_hind   | 0.33
}

fn place(leg: Leg) -> Point {
  at(if leg.side == :left { 42.0 } else { 198.0 }, if leg.end == :front { 48.0 } else { 192.0 })
}

fn mix_ups(progress: Progress, link: Link) -> Int {
  progress.mix_ups(:sore(link.from), :sore(link.to))
}

view FootMap(progress: Progress) {
  live most = max(Link.all.map(link => mix_ups(progress, link)).max() else 0, 3)

  <svg
    viewBox="0 0 240 240"
    role="img"
    aria-label="A map of her four feet, with a thicker line between those that you mix up more"
  >
    for link in Link.all {
      <MapLine link={link} times={mix_ups(progress, link)} most={@most}/>
    }
    for leg in Leg.all {
      <g transform="translate({place(leg).pair()})">
        <circle class="foot" r="22"/>
        <path
          class="claws"
          d="M -1.5 -13 C -11 -8 -13 4 -10 10 Q -6 14 -1.5 10 Z M 1.5 -13 C 11 -8 13 4 10 10 Q 6 14 1.5 10 Z"
        />
        <text y={if leg.end == :front { -34 } else { 35 }}>
          {leg.label}
        </text>
      </g>
    }
  </svg>
}

view MapLine(link: Link, times: Int, most: Int) {
  live (from, to) = (place(link.from), place(link.to))
  live kind = legs.judge(:sore(link.from), :sore(link.to))

  <g class="mix-up {link.name} {@kind.name}" class.unused={times == 0}>
    <path d="M {@from.pair()} L {@to.pair()}" stroke-width={1.5 + 11.5 * F64(times) / F64(most)}/>
    if times > 0 {
      <g transform="translate({@from.toward(@to, link.along).pair()})">
        <circle r="13"/>
        <text>{times}</text>
      </g>
    }
  </g>
}

// What was said of the cows that had one true answer.
data Row {
  truth: Text,
  left_front: Int,
  right_front: Int,
  left_hind: Int,
  right_hind: Int,
  sound: Int,
}

Row is fields.Fields

fn row(progress: Progress, truth: Answer) -> Row {
  times = answers.map(called => progress.times(Call { truth, called }))
  Row {
    truth: truth.label(),
    left_front: times[0],
    right_front: times[1],
    left_hind: times[2],
    right_hind: times[3],
    sound: times[4],
  }
}

view CallTable(progress: Progress) {
  live columns = [data_table.column("truth", "She was", sortable: false)] + answers.map(
    called => data_table.column(called.name(), called.label(), sortable: false, numeric: true)
  )
  live table = data_table.table(
    answers.map(truth => row(progress, truth)),
    it => it.truth,
    @columns,
    is_paged: false,
  )

  <div class="calls fitted wrapped">
    <p class="muted">"Each row is what she was, and each column is what you called."</p>
    <data_table.Table table={@table} label="Your calls" cards={false}>
      view cell(record, field) {
        text = @table.cell_text(record, field)
        is_correct =
          answers.any(answer => answer.name() == field and answer.label() == record.truth)
        <span class.correct={is_correct} class.muted={text == "0"}>{text}</span>
      }
    </data_table.Table>
  </div>
}

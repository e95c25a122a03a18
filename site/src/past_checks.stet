// The last few finished herd checks, and how many lame cows they caught at each strength.
import fields
import locale
import extra/data_table
import ./figures { Figure, share_words }
import ./rules/progress { PastCheck }
import ./rules/score
import ./rules/signs { faint, obvious, strength_word }

data Row { position: Int, date: Text, caught: Text, correct_legs: Text, false_alarms: Text }
Row is fields.Fields

fn row(position: Int, past: PastCheck) -> Row {
  Row {
    position,
    date: locale.date_time(past.finished),
    caught: Figure.caught.words(past.score),
    correct_legs: Figure.correct_legs.words(past.score),
    false_alarms: Figure.false_alarms.words(past.score),
  }
}

// `checks` has the newest last.
pub view PastChecks(checks: List<PastCheck>) {
  live scores = checks.map(past => past.score)
  live columns = [data_table.column("date", "Finished", sortable: false, width: 80)]
    + Figure.all.map(
      figure => data_table.column(figure.name, figure.label, sortable: false, width: 60)
    )
  live table = data_table.table(
    List.filled_by(checks.size, i => row(i, checks[i])).reversed(),
    it => "{it.position}",
    @columns,
    is_paged: false,
  )

  <section class="panel past-checks fitted wrapped">
    <h2>"Your herd checks"</h2>
    <data_table.Table table={@table} label="Your herd checks" cards={false}/>
    <h3>"Lame cows caught at each strength, over {checks.size.with_noun("check", "checks")}"</h3>
    <dl class="strengths">
      for faded in 0..=obvious - faint {
        level = obvious - faded
        <div>
          <dt>{strength_word(level)}</dt>
          <dd>{share_words(score.caught_at(@scores, level), "None came by")}</dd>
        </div>
      }
    </dl>
  </section>
}

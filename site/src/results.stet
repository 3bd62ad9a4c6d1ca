// The last screen, which has the figures, and every round to look at again.
import fields
import extra/data_table
import ./answer { Answer }
import ./best
import ./game
import ./notebook
import ./offer { PracticeOffer }
import ./review { Review }
import ./session { Session }

data Row { number: Int, level: Text, missing: Text, guess: Text, overlap: Int, points: Int }
Row is fields.Fields

fn row_for(number: Int, answer: Answer) -> Row {
  Row {
    number,
    level: answer.round.level.title,
    missing: answer.round.missing.name(),
    guess: answer.guess.name(),
    overlap: answer.round.overlap(),
    points: answer.points(),
  }
}

table remark(found_count: Int) -> Str {
  0..=2 => "Wilfred got away with it."
  3..=5 => "Wilfred suspects that you're on to him."
  6..=7 => "Wilfred has started to sit up straight."
  else  => "Wilfred has nowhere left to hide."
}

pub view Results(session: Session) {
  live is_practice = session.is_practice()

  <section class="finale">
    match session.kind {
      :rehearsal => {
        <h2 tabindex="-1" autofocus>{remark(session.found_count())}</h2>
        <RehearsalFigures rehearsal={session}/>
      }
      :practice(_) => {
        <h2 tabindex="-1" autofocus>"That's the end of the practice."</h2>
        <PracticeFigures practice={session}/>
      }
    }
    <div class="controls">
      <button class="primary" on.click={game.ask_to_leave()}>
        if @is_practice { "Back to the start" } else { "Rehearse again" }
      </button>
      <PracticeOffer/>
    </div>
  </section>
  <Rounds answers={session.answers} is_practice={@is_practice}/>
}

view PracticeFigures(practice: Session) {
  <dl class="three">
    <div>
      <dt>"Bells found"</dt>
      <dd>"{practice.found_count()} of {practice.answers.size}"</dd>
    </div>
    <div><dt>"Cleared"</dt><dd>{game.fates.count(fate => fate == :cleared)}</dd></div>
    <div><dt>"Still listed"</dt><dd>{notebook.misses.entries.size}</dd></div>
  </dl>
}

view RehearsalFigures(rehearsal: Session) {
  <dl>
    <div><dt>"Score"</dt><dd>{rehearsal.score()}</dd></div>
    <div>
      <dt>"Bells found"</dt><dd>"{rehearsal.found_count()} of {rehearsal.answers.size}"</dd>
    </div>
    <div>
      <dt>"Best-hidden find"</dt>
      <dd>
        if rehearsal.hardest_find() is some(overlap) { "{overlap}%" } else { "None" }
      </dd>
    </div>
    <div class.new-best={best.is_new}>
      <dt>
        if best.is_new { "New best score!" } else { "Best score" }
      </dt>
      <dd>{best.score}</dd>
    </div>
  </dl>
}

view Rounds(answers: List<Answer>, is_practice: Bool) {
  var reviewed: Int? = none
  live rows = List.filled_by(answers.size, i => row_for(i + 1, answers[i]))
  live columns = [
    data_table.column("number", "Chord"),
    data_table.column("level", "Level", sortable: false, cell_class: "card-top"),
    data_table.column("missing", "Missing", sortable: false),
    data_table.column("guess", "You said", sortable: false),
    data_table.column("overlap", "Covered"),
    data_table.column("points", "Points", hidden: is_practice),
    data_table.actions_column("Review", width: 110),
  ]

  live label = if is_practice { "This practice's chords" } else { "This rehearsal's chords" }
  live table = data_table.table(@rows, row => "{row.number}", @columns, default_sort: "number")

  <data_table.Table table={@table} class="rounds" label={@label}>
    view cell(row, field) {
      match field {
        "guess" => <span class={if row.guess == row.missing { "right" } else { "wrong" }}>
          {row.guess}
        </span>
        "overlap" => "{row.overlap}%"
        "actions" => <button
          class="small"
          aria-label="Review chord {row.number}"
          on.click={@reviewed = row.number}
        >
          "Review"
        </button>
        else => "{@table.cell_text(row, field)}"
      }
    }
  </data_table.Table>
  if @reviewed is some(number) {
    <Review answer={answers[number - 1]} number={number} on.close={@reviewed = none}/>
  }
}

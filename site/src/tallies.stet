// The first screen's panel with the listener's record.
import ./level { Level }
import ./notebook
import ./record { most_marks }

pub view Tallies() {
  <section class="panel">
    <header>
      <h2>"Your record"</h2>
      <button class="small" on.click={notebook.ask_to_forget()}>"Forget my record"</button>
    </header>
    <dl class="tallies">
      for level in Level.all {
        tally = notebook.record.tally(level)
        <div>
          <dt><span class="rung">{level.number()}</span>" {level.title}"</dt>
          <dd class.untried={tally.tried == 0}>
            <span class="track">
              if tally.tried > 0 {
                <span class="bar" style.width="{100 * tally.right / tally.tried}%"></span>
              }
            </span>
            <span class="number">
              if tally.tried > 0 { "{tally.right} of {tally.tried}" } else { "Not tried yet" }
            </span>
          </dd>
        </div>
      }
    </dl>
    <p>"Bells found in your last {most_marks} rehearsal answers at each level."</p>
  </section>
}

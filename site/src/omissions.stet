// The list of a chord's bells, from the best hidden to the most exposed.
import ./answer { Answer }
import ./bell { Bell }
import ./chord { Chord }
import ./overlap { ranking }
import ./touch

pub view Omissions(chord: Chord, chosen: Bell, answer: read Answer? = none, on.choose: Bell) {
  <section class="panel">
    <header><h2>"Who hides best"</h2><p>"share covered"</p></header>
    <ol class="omissions">
      for omission in ranking(chord) {
        bell = omission.bell
        <li>
          <button
            class="plain"
            aria-label="{bell.name()}, {omission.overlap}% covered"
            aria-pressed={bell == chosen}
            data-allow-double-press=""
            on.click={on.choose(bell)}
            on.touchend={for _ in 0..touch.end_taps(event.handle) { on.choose(bell) }}
          >
            <b>{bell.name()}</b>
            <span class="track"><span class="bar" style.width="{omission.overlap}%"></span></span>
            <span class="number">"{omission.overlap}%"</span>
            <small>{remark(bell, chord, answer)}</small>
          </button>
        </li>
      }
    </ol>
  </section>
}

fn remark(bell: Bell, chord: Chord, answer: Answer?) -> Str {
  if answer?.round.missing == bell { return "missing" }
  if answer?.guess == bell { return "your guess" }
  if chord.is_outer(bell) { "outer" } else { "" }
}

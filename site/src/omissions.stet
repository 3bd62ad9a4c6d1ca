// The list of a chord's bells, from the best hidden to the most exposed.
import ./answer { Answer }
import ./bell { Bell }
import ./bell_button { BellButton }
import ./chord { Chord }
import ./overlap { ranking }

pub view Omissions(chord: Chord, chosen: Bell, answer: read Answer? = none) {
  <section class="panel">
    <header><h2>"Who hides best"</h2><p>"share covered"</p></header>
    <ol class="omissions">
      for omission in ranking(chord) {
        bell = omission.bell
        <li>
          // The ranking never shows while a round waits for its answer, so every press can count,
          // even a quick tap on a row that has just been scrolled under the finger.
          <BellButton
            bell={bell}
            is_safe_unseen={true}
            class="plain"
            aria-label="{bell.name()}, {omission.overlap}% covered"
            aria-pressed={bell == chosen}
          >
            <b>{bell.name()}</b>
            <span class="track"><span class="bar" style.width="{omission.overlap}%"></span></span>
            <span class="number">"{omission.overlap}%"</span>
            <small>{remark(bell, chord, answer)}</small>
          </BellButton>
        </li>
      }
    </ol>
  </section>
}

fn remark(bell: Bell, chord: Chord, answer: read Answer?) -> Str {
  if answer?.round.missing == bell { return "missing" }
  if answer?.guess == bell { return "your guess" }
  if chord.is_outer(bell) { "outer" } else { "" }
}

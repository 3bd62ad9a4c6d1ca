// How far the rehearsal has got, with a mark for each round.
import icons { Icon }
import ./rehearsal { Rehearsal, round_count }

pub view Progress(rehearsal: Rehearsal) {
  <div class="progress">
    <span class="count">"Chord {rehearsal.number} of {round_count}"</span>
    <ol>
      for i in 0..round_count {
        match rehearsal.answers.get(i) {
          some(answer) if answer.is_right() => <li class="found" aria-label="Found">
            <Icon name={icons.check}/>
          </li>
          some(_) => <li class="missed" aria-label="Missed"><Icon name={icons.x}/></li>
          none => <li class.current={i + 1 == rehearsal.number} aria-label="To come"></li>
        }
      }
    </ol>
    <b class="score">{rehearsal.score().with_noun("point", "points")}</b>
  </div>
}

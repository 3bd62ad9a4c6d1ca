// How far the rehearsal or practice has got, with a mark for each round.
import icons { Icon }
import ./session { Session }

pub view Progress(session: Session) {
  <div class="progress">
    <span class="count">"Chord {session.number} of {session.kind.length()}"</span>
    <ol>
      for i in 0..session.kind.length() {
        match session.answers.get(i) {
          some(answer) if answer.is_right() => <li class="found" aria-label="Found">
            <Icon name={icons.check}/>
          </li>
          some(_) => <li class="missed" aria-label="Missed"><Icon name={icons.x}/></li>
          none => <li class.current={i + 1 == session.number} aria-label="To come"></li>
        }
      }
    </ol>
    <b class="score">
      match session.kind {
        :rehearsal => "{session.score().with_noun("point", "points")}"
        :practice(_) => "Practice"
      }
    </b>
  </div>
}

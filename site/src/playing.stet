// The screen for one round.
import icons { Icon }
import ./answer { Answer }
import ./choice
import ./game
import ./gap { FullSound, Gap }
import ./ladder { Ladder }
import ./misses { Fate }
import ./mistake { Mistake }
import ./omissions { Omissions }
import ./playback
import ./session { Session }
import ./stage { Stage }
import ./wilfred

pub view Playing(session: Session) {
  live answer = session.answer()

  <Stage
    chord={session.round.chord}
    chosen={choice.bell}
    answer={@answer}
    is_dark={@answer is none and playback.part == :second_chord}
    is_waiting={playback.is_presenting}
  >
    if @answer is some(given) {
      <Verdict answer={given} session={session}/>
    } else {
      <Prompt/>
    }
  </Stage>
  <div class="controls">
    <Replays/>
    <button
      id="go-on"
      class="primary"
      autofocus
      aria-disabled={not game.can_go_on}
      on.click={game.go_on()}
    >
      {main_label(session)}
    </button>
  </div>
  if @answer is some(given) { <Mistake answer={given}/> }
  <div class="panels">
    if @answer is some(given) {
      bell = choice.bell else given.round.missing
      <Gap chord={given.round.chord} bell={bell}/>
      <Omissions chord={given.round.chord} chosen={bell} answer={given}/>
    } else {
      <FullSound chord={session.round.chord} bell={choice.bell}/>
      <Ladder current={session.round.level} is_practice={session.is_practice()}/>
    }
  </div>
}

fn main_label(session: Session) -> Text {
  if session.is_over() { return "See how you did" }
  if session.answer() is not none { return "Next chord" }
  if choice.bell is some(bell) { return "{bell.name()} was missing" }
  if playback.is_presenting { "Listen…" } else { "Ring a bell to choose it" }
}

view Prompt() {
  match playback.part {
    some(:first_chord) => {
      <h2>"The full chord"</h2>
      <p>"Every bell is ringing."</p>
    }
    some(:second_chord) => {
      <h2>"And again, in the dark"</h2>
      <p>"One bell is silent. The loudness changes at random, so listen for the notes."</p>
    }
    else => {
      <h2>"Which bell was missing?"</h2>
      <p>"Ring them one by one, and hear the chords again as often as you like."</p>
    }
  }
}

view Verdict(answer: Answer, session: Session) {
  live missing = answer.round.missing.name()

  if not answer.is_right() {
    <h2 class="wrong">"It was {@missing}, not {answer.guess.name()}."</h2>
  } else if session.is_practice() {
    <h2 class="right">"Yes, it was {@missing}."</h2>
  } else {
    <h2 class="right">"Yes, it was {@missing}. {answer.points().with_noun("point", "points")}!"</h2>
  }
  if game.fates.last() is some(fate) {
    <p>{describe(fate)}</p>
  } else {
    <p>{wilfred.excuse(session.number)}</p>
  }
}

table describe(fate: Fate) -> Str {
  :listed     => "This chord goes to the end of your list, and needs two finds running."
  :found_once => "This chord goes to the end of your list. One more find will clear it."
  :cleared    => "That's two finds running, so this chord is cleared from your list."
  :not_listed => "This chord was no longer on your list, so nothing has changed."
}

view Replays() {
  <div class="row" role="group" aria-label="Hear it again">
    <button aria-disabled={playback.is_presenting} on.click={game.replay(:both)}>
      <Icon name={icons.repeat}/>"Hear both"
    </button>
    <button
      class.sounding={playback.part == :first_chord}
      aria-disabled={playback.is_presenting}
      on.click={game.replay(:first)}
    >
      "First chord"
    </button>
    <button
      class.sounding={playback.part == :second_chord}
      aria-disabled={playback.is_presenting}
      on.click={game.replay(:second)}
    >
      "Second chord"
    </button>
  </div>
}

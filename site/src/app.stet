// The page's frame, and the choice of screen.
import icons { Icon }
import widgets/dialog
import ./best
import ./game
import ./help { Help }
import ./keys
import ./notebook
import ./playback
import ./playing { Playing }
import ./progress { Progress }
import ./results { Results }
import ./round { Round }
import ./session { Session }
import ./speaker { BrowserSpeaker, Speaker }
import ./strike
import ./touch
import ./welcome { Welcome }

with Speaker = BrowserSpeaker {}

// Whatever sounds is one bell alone, or a chord of a hearing that was made for this playing, or
// else was asked for when there was no answer to give away.
claim before Speaker.play(sound, _) {
  sound.bells.size == 1
    or (any strike.hearing(_, _) returned made { sound == made.first or sound == made.second })
    or game.is_awaiting_answer returned false
}

// Nothing rings on under a chord, where it would double a pitch or fill the gap.
claim before Speaker.play(sound, ringing_on) { sound.bells.size == 1 or ringing_on.is_empty() }

// A new bell joins at most two others, and never its own old sound.
claim before Speaker.play(sound, ringing_on) {
  ringing_on.size <= 2 and not ringing_on.any(bell => sound.bells.has(bell))
}

// A single bell is always played at the same loudness, whatever else is ringing.
claim before Speaker.play(sound, _) { sound.bells.size != 1 or sound.softening == 4 }

claim never uses Speaker.play except [playback.play, playback.ring_bell]

// While a round waits for its answer, no chords can start but its own, and the second is marked as
// such, which is what keeps the stage dark.
claim before playback.play(cues, _) {
  if game.session is some(current) {
    current.answers.size == current.number or are_fair(cues, current.round)
  }
}

spec fn are_fair(cues: [playback.Cue], round: Round) -> Bool {
  every cue in cues {
    match cue.part {
      :first_chord => cue.strike.bells == round.chord.bells
      :second_chord => cue.strike.bells == round.second_chord()
      :with_and_without | :without_guess | :without_missing => false
    }
  }
}

// A hearing's roll is a new one, from among all 72 pairs of loudnesses.
claim before strike.hearing(_, roll) {
  any Random.below(choices) returned rolled { choices == 72 and rolled == roll }
}

// Only the score of a finished rehearsal can become the best score.
claim before best.submit(points) {
  any Session.score(played) returned total {
    total == points and played.kind == :rehearsal and played.is_over()
  }
}

// An answer is saved by the press that gave it, and as the kind that it is. So a practice never
// reaches the record or the best score.
claim before notebook.add_rehearsed(answer) {
  any Session.guess(played, _) returned given { given == answer and played.kind == :rehearsal }
}

claim before notebook.add_practiced(answer) {
  any Session.guess(played, _) returned given { given == answer and played.kind is :practice(_) }
}

claim before best.submit(_) { notebook.add_rehearsed called }

claim before best.retry_save() {
  any Session.guess(played, _) returned given { given is not none and played.kind == :rehearsal }
}

claim never uses Storage.set except [
  best.submit,
  best.retry_save,
  best.retry_save_if_matched,
  notebook.add_rehearsed,
  notebook.add_practiced,
  notebook.forget,
]

// The list and the record are emptied only if the listener agrees.
claim before notebook.forget() { dialog.confirm returned true }

// Answers are thrown away only once their results have been shown, or if the listener agrees.
claim before game.leave() {
  dialog.confirm returned true or game.shows_results or game.session?.answers.is_empty() != false
}

view Page() {
  <main class="page" on.keydown={keys.press(event)} on.mount={touch.follow_fingers()}>
    <Header/>
    if playback.is_mute {
      <p class="alert danger" role="alert">"This browser can't play sound, so try another."</p>
    }
    match game.session {
      none => <Welcome/>
      some(session) if game.shows_results => <Results session={session}/>
      some(session) => <Playing session={session}/>
    }
    <dialog.ConfirmDialog/>
  </main>
}

view Header() {
  var shows_help = false

  <header>
    <h1>"The Silent Handbell"</h1>
    if game.session is some(session) {
      if not game.shows_results {
        <Progress session={session}/>
        <button class="ghost small" on.click={game.ask_to_leave()}>"Start over"</button>
      }
    } else if best.score > 0 {
      <span class="muted">"Best score: {best.score}"</span>
    }
    <button class="ghost small icon" aria-label="How it works" on.click={@shows_help = true}>
      <Icon name={icons.circle_question_mark}/>
    </button>
  </header>
  if @shows_help { <Help on.close={@shows_help = false}/> }
}

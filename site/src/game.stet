// The rehearsal or practice that's under way, and the steps that a listener can take in it.
import router
import widgets/dialog
import ./answer { Answer }
import ./bell { Bell }
import ./best
import ./choice
import ./chord { Chord }
import ./level { Level }
import ./loudness { dynamics_count }
import ./misses { Fate }
import ./notebook
import ./playback
import ./round { Round }
import ./session { Session }
import ./strike { Hearing, hearing }

// It's none until the listener starts.
pub var session: Session? = none

pub var shows_results = false

// What became of each chord that's been answered in this practice.
pub var fates: List<Fate> = []

pub fn start(level: Level) {
  @session = Session.rehearsal(level, new_seed())
  present_round()
}

// This is offered with the results too, so it may have a finished session to leave.
pub fn start_practice() {
  if @has_answers_to_lose { return }
  practice = Session.practice(notebook.misses, new_seed()) else return
  leave()
  @session = practice
  present_round()
}

pub type Replay = both | first | second

pub fn replay(which: Replay) {
  round = @session?.round else return
  if playback.is_presenting { return }
  match which {
    :both => playback.play_both(new_hearing(round))
    :first => playback.play_first(new_hearing(round))
    :second => playback.play_second(new_hearing(round))
  }
}

// Two chords at one loudness would be a clue, so they wait until the round has been answered.
pub fn play_with_and_without(chord: Chord, bell: Bell) {
  if not is_awaiting_answer() { playback.play_with_and_without(chord, bell) }
}

pub fn play_mistake(given: Answer) {
  if not is_awaiting_answer() { playback.play_mistake(given) }
}

fn is_awaiting_answer() -> Bool {
  claim result == (@session is some(current) and current.answers.size < current.number)

  @session is some(current) and current.answer() is none
}

// The main button gives the answer, and then goes on to whatever is next.
pub live can_go_on = choice.bell is not none and not linger.running

pub fn go_on() {
  current = @session else return
  if not @can_go_on { return }
  if current.answer() is none {
    answer()
  } else if current.is_over() {
    show_results()
  } else {
    next_round()
  }
}

live has_answers_to_lose =
  @session is some(current) and not current.answers.is_empty() and not @shows_results

pub action ask_to_leave() {
  skip if running

  if not @has_answers_to_lose or await confirm_leaving() { leave() }
}

live leaving_question = if @session?.kind is some(:practice(_)) {
  "Leave this practice?"
} else {
  "Leave this rehearsal?"
}

task ask_before_reloading {
  run while @has_answers_to_lose

  await router.ask_before_leaving(@leaving_question)
}

fn confirm_leaving() -> Bool {
  detail = match @session {
    some(current) if current.is_practice() =>
      "You won't see its results. Your answers so far still count."
    some(current) if current.is_over() => "You won't see its results."
    else => "Its score won't count."
  }

  await dialog.confirm(@leaving_question, detail: detail, accept: "Leave", decline: "Stay")
}

fn leave() {
  playback.stop()
  choice.clear()
  @session = none
  @shows_results = false
  @fates = []
}

fn show_results() {
  playback.stop()
  choice.clear()
  @shows_results = true
}

fn answer() {
  guess = choice.bell else return
  var current = @session else return
  given = current.guess(guess) else return
  @session = current

  // The missing bell comes in at last.
  choice.ring(given.round.missing)
  linger()

  // Saving comes last. If the sound panics, the answer is undone and can be given again, but a save
  // wouldn't be undone with it.
  save(given, current)
}

fn save(given: Answer, current: Session) {
  match current.kind {
    :rehearsal => {
      // This goes first, so that the answer can't take the room that it needs.
      best.retry_save()
      notebook.add_rehearsed(given)
      if current.is_over() { best.submit(current.score()) }
    }
    :practice(_) => @fates.push(notebook.add_practiced(given))
  }
}

// Keeps the second half of a double click from skipping the answer.
action linger() {
  restart if running

  await sleep(600ms)
}

fn next_round() {
  seed = new_seed()
  if edit @session is some(current) { current.move_on(seed) }
  present_round()
}

fn present_round() {
  round = @session?.round else return
  choice.clear()
  playback.present(new_hearing(round))
}

// Each playing has loudnesses of its own.
fn new_hearing(round: Round) -> Hearing {
  claim result.first.bells == round.chord.bells and result.second.bells == round.second_chord()

  hearing(round, Random.below(dynamics_count))
}

fn new_seed() -> Int { Random.below(1 << 48) }

// The rehearsal that's under way, and all that a listener can do in it.
import ./bell { Bell }
import ./level { Level }
import ./loudness { dynamics_count }
import ./playback
import ./rehearsal { Rehearsal }
import ./round { Round }
import ./strike { Hearing, hearing }

// It's none until the listener starts.
pub var rehearsal: Rehearsal? = none

// The bell that was rung last. Before the answer, that's the guess that the listener has in mind.
pub var chosen: Bell? = none

pub fn start(level: Level) {
  @rehearsal = Rehearsal(level, new_seed())
  present_round()
}

pub fn ring(bell: Bell) {
  if playback.is_presenting { return }
  @chosen = bell
  playback.ring_bell(bell)
}

pub type Replay = both | first | second

pub fn replay(which: Replay) {
  round = @rehearsal?.round else return
  if playback.is_presenting { return }
  match which {
    :both => playback.play_both(new_hearing(round))
    :first => playback.play_first(new_hearing(round))
    :second => playback.play_second(new_hearing(round))
  }
}

// The main button gives the answer, and then goes on to whatever is next.
pub live can_go_on = @chosen is not none and not linger.running

pub fn go_on() {
  current = @rehearsal else return
  if not @can_go_on { return }
  if current.answer() is none {
    answer()
  } else if current.is_over() {
    leave()
  } else {
    next_round()
  }
}

pub fn leave() {
  playback.stop()
  @rehearsal = none
}

fn answer() {
  guess = @chosen else return
  if edit @rehearsal is some(current) { current.guess(guess) }

  // The missing bell comes in at last.
  if @rehearsal?.round.missing is some(missing) { ring(missing) }
  linger()
}

// Keeps the second half of a double click from skipping the answer.
action linger() {
  restart if running

  await sleep(600ms)
}

fn next_round() {
  seed = new_seed()
  if edit @rehearsal is some(current) { current.move_on(seed) }
  present_round()
}

fn present_round() {
  round = @rehearsal?.round else return
  @chosen = none
  playback.present(new_hearing(round))
}

// Each playing has loudnesses of its own.
fn new_hearing(round: Round) -> Hearing { hearing(round, Random.below(dynamics_count)) }

fn new_seed() -> Int { Random.below(1 << 48) }

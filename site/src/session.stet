// A game of several rounds, which is a rehearsal or a practice. The two differ in where their
// chords come from, and only a rehearsal's score is used.
import ./answer { Answer, worth }
import ./bell { Bell }
import ./chord { Chord }
import ./composer { compose, redraw }
import ./level { Level }
import ./misses { Misses }
import ./overlap { Percent }
import ./round { Round, is_playable }

// A rehearsal has this many rounds, and a practice has no more.
const round_count = 8

// A rehearsal composes its chords as it goes, harder after a right answer and easier after a wrong
// one. A practice has a round for each of the missed chords that it began with.
pub type Kind = rehearsal | practice(chords: List<Chord>)

// How many rounds it has.
pub fn Kind.length(self) -> Int {
  match self {
    :rehearsal => round_count
    :practice(chords) => chords.size
  }
}

// `round` is the one that's being played, and `number` counts it from 1.
pub type Session {
  pub readonly kind: Kind,
  pub readonly round: Round,
  pub readonly number: Int,
  pub readonly answers: List<Answer>,
}
  claim 1 <= @number <= @kind.length() <= round_count
  claim @answers.size == @number - 1 or @answers.size == @number
  // An answer belongs to the round that's being played, and names one of its bells.
  claim if @answers.size == @number { @answers[@number - 1].round == @round }
  claim every answer in @answers { answer.round.chord.bells.has(answer.guess) }
  // No chord comes up twice, so nobody is asked about one whose ranking they've just been shown.
  claim every earlier in 0..@number - 1 { @answers[earlier].round.chord != @round.chord }
  claim every later in 0..@answers.size {
    every earlier in 0..later { @answers[earlier].round.chord != @answers[later].round.chord }
  }
  // In a rehearsal, each round's level follows from the answer before it.
  claim if @kind == :rehearsal {
    every i in 1..@answers.size { @answers[i].round.level == @answers[i - 1].next_level() }
  }
  claim if @kind == :rehearsal and @number > 1 {
    @round.level == @answers[@number - 2].next_level()
  }
  // A practice's chords are fair and all different, and are played in order.
  claim if @kind is :practice(chords) {
    every chord in chords { is_playable(chord) }
  }
  claim if @kind is :practice(chords) {
    every later in 0..chords.size {
      every earlier in 0..later { chords[earlier] != chords[later] }
    }
  }
  claim if @kind is :practice(chords) { @round.chord == chords[@number - 1] }
  claim if @kind is :practice(chords) {
    every i, answer in @answers { answer.round.chord == chords[i] }
  }
  // A practice's chords stay as they were listed, no answer is ever changed or taken back, and a
  // round stays until it has been answered.
  claim every method { @kind == old @kind }
  claim every method {
    @answers.size >= old @answers.size and @answers[..old @answers.size] == old @answers
  }
  claim every method {
    if old @answers.size < old @number { @round == old @round and @number == old @number }
  }

pub fn Session.rehearsal(level: Level, seed: Int) -> Session {
  claim result.kind == :rehearsal
  claim result.round.level == level and result.number == 1 and result.answers.is_empty()

  Session { kind: :rehearsal, round: compose(level, seed), number: 1, answers: [] }
}

pub fn Session.practice(misses: Misses, seed: Int) -> Session? {
  claim (result is none) == misses.entries.is_empty()
  claim if result is some(session) {
    session.kind is :practice(listed)
      and listed == misses.entries[..min(misses.entries.size, 8)].map(miss => miss.chord)
      and session.number == 1
      and session.answers.is_empty()
  }

  chords = misses.entries[..min(misses.entries.size, round_count)].map(miss => miss.chord)
  round = redraw(try chords.first(), seed)
  Session { kind: :practice(chords), round, number: 1, answers: [] }
}

pub fn Session.is_practice(self) -> Bool { @kind is :practice(_) }

// The answer to the current round, once it's been given.
pub fn Session.answer(self) -> Answer? {
  claim (result is none) == (@answers.size < @number)
  claim if result is some(answer) { answer == @answers[@number - 1] and answer.round == @round }

  @answers.get(@number - 1)
}

pub fn Session.is_over(self) -> Bool {
  claim if @kind == :rehearsal { result == (@number == 8 and @answer() is not none) }
  claim if @kind is :practice(chords) {
    result == (@number == chords.size and @answer() is not none)
  }

  @answers.size == @kind.length()
}

// A round takes one guess, which has to be one of its bells. This returns the answer that it gives,
// and ignores any other.
pub fn Session.guess(edit self, bell: Bell) -> Answer? {
  spec counts = old @answers.size < old @number and (old @round).chord.bells.has(bell)
  claim @round == old @round and @number == old @number
  claim if counts {
    @answers == old @answers + [Answer { round: @round, guess: bell }]
  }

  claim if not counts { @answers == old @answers }
  claim (result is not none) == counts
  claim if result is some(given) { given.guess == bell and @answer() == given }

  if @answer() is not none or not @round.chord.bells.has(bell) { return none }
  @answers.push(Answer { round: @round, guess: bell })
  @answer()
}

// Does nothing until the round is answered, or after the last one.
pub fn Session.move_on(edit self, seed: Int) {
  spec moves = old @answers.size == old @number and old @number < (old @kind).length()
  claim @answers == old @answers
  claim if moves { @number == old @number + 1 } else { identical(self, old self) }
  claim if moves and @kind == :rehearsal {
    @round.level == @answers[@answers.size - 1].next_level()
  }

  answer = @answer() else return
  if @is_over() { return }
  @round = match @kind {
    :rehearsal =>
      compose(answer.next_level(), seed, played: @answers.map(given => given.round.chord))
    :practice(chords) => redraw(chords[@number], seed)
  }

  @number += 1
}

pub fn Session.score(self) -> Int {
  claim result == @answers.sum(worth)

  // A miss neither earns points nor costs any.
  claim 0 <= result <= 85 * @found_count()

  @answers.sum(answer => answer.points())
}

pub fn Session.found_count(self) -> Size {
  claim result == @answers.count(answer => answer.guess == answer.round.missing)

  @answers.count(answer => answer.is_right())
}

// The greatest overlap at which a bell was found.
pub fn Session.hardest_find(self) -> Percent? {
  claim (result is none) == @answers.all(answer => not answer.is_right())
  claim if result is some(hardest) {
    @answers.any(answer => answer.is_right() and worth(answer) == hardest)
      and @answers.all(answer => worth(answer) <= hardest)
  }

  @answers.filter(answer => answer.is_right()).map(answer => answer.round.overlap()).max()
}

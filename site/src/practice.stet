// A round for each of the first few missed chords. It has no points, and no level of its own.
import ./answer { Answer }
import ./bell { Bell }
import ./chord { Chord }
import ./composer { redraw }
import ./misses { Misses }
import ./rehearsal { round_count }
import ./round { Round, is_playable }

// `round` is the one that's being played, and `number` counts it from 1.
pub type Practice {
  pub readonly chords: List<Chord>,
  pub readonly round: Round,
  pub readonly number: Int,
  pub readonly answers: List<Answer>,
}
  claim 1 <= @number <= @chords.size <= round_count
  claim @answers.size == @number - 1 or @answers.size == @number
  claim every chord in @chords { is_playable(chord) }
  // The chords are played in order, and none comes up twice.
  claim @round.chord == @chords[@number - 1]
  claim every i, answer in @answers { answer.round.chord == @chords[i] }
  claim every later in 0..@chords.size {
    every earlier in 0..later { @chords[earlier] != @chords[later] }
  }
  // An answer goes on record with the round that's being played, and names one of its bells.
  claim if @answers.size == @number { @answers[@number - 1].round == @round }
  claim every answer in @answers { answer.round.chord.bells.has(answer.guess) }
  // The chords stay as they were listed, no answer is ever changed or taken back, and a round stays
  // until it has been answered.
  claim every method { @chords == old @chords }
  claim every method {
    @answers.size >= old @answers.size and @answers[..old @answers.size] == old @answers
  }
  claim every method {
    if old @answers.size < old @number { @round == old @round and @number == old @number }
  }

pub fn Practice.of(misses: Misses, seed: Int) -> Practice? {
  claim (result is none) == misses.entries.is_empty()
  claim if result is some(practice) {
    practice.chords == misses.entries[..min(misses.entries.size, 8)].map(miss => miss.chord)
      and practice.number == 1
      and practice.answers.is_empty()
  }

  chords = misses.entries[..min(misses.entries.size, round_count)].map(miss => miss.chord)
  round = redraw(try chords.first(), seed)
  Practice { chords, round, number: 1, answers: [] }
}

// A round takes one guess, which has to be one of its bells. Any other is ignored.
pub fn Practice.guess(edit self, bell: Bell) {
  spec counts = old @answers.size < old @number and (old @round).chord.bells.has(bell)
  claim @round == old @round and @number == old @number
  claim if counts {
    @answers == old @answers + [Answer { round: @round, guess: bell }]
  }

  claim if not counts { @answers == old @answers }

  if @answers.size < @number and @round.chord.bells.has(bell) {
    @answers.push(Answer { round: @round, guess: bell })
  }
}

// Does nothing until the round is answered, or after the last one.
pub fn Practice.move_on(edit self, seed: Int) {
  spec moves = old @answers.size == old @number and old @number < old @chords.size
  claim @answers == old @answers
  claim if moves { @number == old @number + 1 } else { identical(self, old self) }

  if @answers.size < @number or @number == @chords.size { return }
  @round = redraw(@chords[@number], seed)
  @number += 1
}

// A whole game: eight rounds, which get harder after a right answer and easier after a wrong one.
import ./answer { Answer, worth }
import ./bell { Bell }
import ./composer { compose }
import ./level { Level }
import ./overlap { Percent }
import ./round { Round }

pub const round_count = 8

// `round` is the one that's being played, and `number` counts it from 1.
pub type Rehearsal {
  pub readonly round: Round,
  pub readonly number: Int,
  pub readonly answers: List<Answer>,
}
  claim 1 <= @number <= round_count
  claim @answers.size == @number - 1 or @answers.size == @number
  // An answer goes on record with the round that's being played, and names one of its bells.
  claim if @answers.size == @number { @answers[@number - 1].round == @round }
  claim every answer in @answers { answer.round.chord.bells.has(answer.guess) }
  // No chord comes up twice, so nobody is asked about one whose ranking they've just been shown.
  claim every earlier in 0..@number - 1 { @answers[earlier].round.chord != @round.chord }
  claim every later in 0..@answers.size {
    every earlier in 0..later { @answers[earlier].round.chord != @answers[later].round.chord }
  }
  // Each round's level follows from the answer before it.
  claim every i in 1..@answers.size { @answers[i].round.level == @answers[i - 1].next_level() }
  claim if @number > 1 { @round.level == @answers[@number - 2].next_level() }
  // No answer is ever changed or taken back, and a round stays until it has been answered.
  claim every method {
    @answers.size >= old @answers.size and @answers[..old @answers.size] == old @answers
  }
  claim every method {
    if old @answers.size < old @number { @round == old @round and @number == old @number }
  }

pub fn Rehearsal.new(level: Level, seed: Int) -> Rehearsal {
  claim result.round.level == level and result.number == 1 and result.answers.is_empty()

  Rehearsal { round: compose(level, seed), number: 1, answers: [] }
}

// The answer to the current round, once it's been given.
pub fn Rehearsal.answer(self) -> Answer? {
  claim (result is none) == (@answers.size < @number)
  claim if result is some(answer) { answer == @answers[@number - 1] and answer.round == @round }

  @answers.get(@number - 1)
}

pub fn Rehearsal.is_over(self) -> Bool {
  claim result == (@number == 8 and @answer() is not none)

  @answers.size == round_count
}

pub fn Rehearsal.score(self) -> Int {
  claim result == @answers.sum(worth)

  // A miss neither earns points nor costs any.
  claim 0 <= result <= 85 * @found_count()

  @answers.sum(answer => answer.points())
}

pub fn Rehearsal.found_count(self) -> Size {
  claim result == @answers.count(answer => answer.guess == answer.round.missing)

  @answers.count(answer => answer.is_right())
}

// The greatest overlap at which a bell was found.
pub fn Rehearsal.hardest_find(self) -> Percent? {
  claim (result is none) == @answers.all(answer => not answer.is_right())
  claim if result is some(hardest) {
    @answers.any(answer => answer.is_right() and worth(answer) == hardest)
      and @answers.all(answer => worth(answer) <= hardest)
  }

  @answers.filter(answer => answer.is_right()).map(answer => answer.round.overlap()).max()
}

// A round takes one guess, which has to be one of its bells. Any other is ignored.
pub fn Rehearsal.guess(edit self, bell: Bell) {
  spec counts = old @answers.size < old @number and (old @round).chord.bells.has(bell)
  claim @round == old @round and @number == old @number
  claim if counts {
    @answers == old @answers + [Answer { round: @round, guess: bell }]
  }

  claim if not counts { @answers == old @answers }

  if @answer() is none and @round.chord.bells.has(bell) {
    @answers.push(Answer { round: @round, guess: bell })
  }
}

// Does nothing until the round is answered, or after the last one.
pub fn Rehearsal.move_on(edit self, seed: Int) {
  spec moves = old @answers.size == old @number and old @number < round_count
  claim @answers == old @answers
  claim if moves { @number == old @number + 1 }
  claim if moves { @round.level == @answers[@answers.size - 1].next_level() }
  claim if not moves { identical(self, old self) }

  answer = @answer() else return
  if @is_over() { return }
  @round = compose(answer.next_level(), seed, played: @answers.map(given => given.round.chord))
  @number += 1
}

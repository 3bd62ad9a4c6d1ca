// A rehearsal or a practice. The page plays their rounds in the same way.
import ./answer { Answer }
import ./bell { Bell }
import ./practice { Practice }
import ./rehearsal { Rehearsal, round_count }
import ./round { Round }

pub type Session = rehearsal(Rehearsal) | practice(Practice)

pub fn Session.round(self) -> Round {
  claim if self is :rehearsal(rehearsal) { result == rehearsal.round }
  claim if self is :practice(practice) { result == practice.round }

  match self {
    :rehearsal(rehearsal) => rehearsal.round
    :practice(practice) => practice.round
  }
}

pub fn Session.number(self) -> Int {
  match self {
    :rehearsal(rehearsal) => rehearsal.number
    :practice(practice) => practice.number
  }
}

pub fn Session.answers(self) -> [Answer] {
  claim if self is :rehearsal(rehearsal) { result == rehearsal.answers }
  claim if self is :practice(practice) { result == practice.answers }

  match self {
    :rehearsal(rehearsal) => rehearsal.answers
    :practice(practice) => practice.answers
  }
}

// How many rounds it has.
pub fn Session.length(self) -> Int {
  match self {
    :rehearsal(_) => round_count
    :practice(practice) => practice.chords.size
  }
}

// The answer to the current round, once it's been given.
pub fn Session.answer(self) -> Answer? {
  claim (result is none) == (@answers().size < @number())
  claim if result is some(answer) {
    answer == @answers()[@number() - 1] and answer.round == @round()
  }

  @answers().get(@number() - 1)
}

pub fn Session.is_over(self) -> Bool { @answers().size == @length() }

// Returns the answer if this guess has given it, which happens just once in a round.
pub fn Session.guess(edit self, bell: Bell) -> Answer? {
  claim (result is not none) == (old @answer() is none and @round().chord.bells.has(bell))
  claim if result is some(given) { given.guess == bell and @answer() == given }

  if @answer() is not none { return none }
  match edit self {
    :rehearsal(rehearsal) => rehearsal.guess(bell)
    :practice(practice) => practice.guess(bell)
  }

  @answer()
}

pub fn Session.move_on(edit self, seed: Int) {
  match edit self {
    :rehearsal(rehearsal) => rehearsal.move_on(seed)
    :practice(practice) => practice.move_on(seed)
  }
}

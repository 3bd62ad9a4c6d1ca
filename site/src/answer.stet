// The bell that the listener named in a round, and what follows from that.
import ./bell { Bell }
import ./level { Level }
import ./overlap { Percent, overlap_in }
import ./round { Round }

pub data Answer { round: Round, guess: Bell }

pub fn Answer.is_right(self) -> Bool { @guess == @round.missing }

// The better a bell was hidden, the more it's worth to find it.
pub fn Answer.points(self) -> Percent {
  claim result == worth(self)

  if @is_right() { @round.overlap() } else { 0 }
}

// The rule for scoring, for claims to use. It's kept apart from the code that it judges.
pub spec fn worth(answer: Answer) -> Int {
  if answer.guess == answer.round.missing {
    overlap_in(answer.round.chord, answer.guess)
  } else {
    0
  }
}

pub fn Answer.next_level(self) -> Level {
  claim Int(result)
    == (Int(@round.level) + (if @guess == @round.missing { 1 } else { -1 })).clamp(0, 4)

  if @is_right() { @round.level.harder() } else { @round.level.easier() }
}

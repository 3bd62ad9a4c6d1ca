// What the speaker is asked to play: some bells, all struck at the same instant.
import ./bell { Bell }
import ./chord { has_no_doubling }
import ./loudness { Dynamics, Roll, Softening, dynamics, most_softening }
import ./round { Round }

pub data Strike { bells: List<Bell>, softening: Softening }

// The two chords of a round, as they're played once.
pub data Hearing { first: Strike, second: Strike }

pub fn hearing(round: Round, roll: Roll) -> Hearing {
  claim result.first.bells == round.chord.bells
  claim result.second.bells == round.second_chord()
  claim every bell: Bell {
    result.second.bells.has(bell) == (result.first.bells.has(bell) and bell != round.missing)
  }

  claim round.chord.bells.has(round.missing) and has_no_doubling(result.second.bells)
  claim result.second.bells.size == result.first.bells.size - 1
  claim result.first.softening == dynamics(roll).first
  claim result.second.softening == dynamics(roll).second

  Dynamics { first, second } = dynamics(roll)
  Hearing {
    first: Strike { bells: round.chord.bells, softening: first },
    second: Strike { bells: round.second_chord(), softening: second },
  }
}

pub proof fn loudness_is_no_clue(round: Round, other: Round, roll: Roll) {
  claim hearing(round, roll).first.softening == hearing(other, roll).first.softening
  claim hearing(round, roll).second.softening == hearing(other, roll).second.softening
}

// For when there's nothing to hide, as with one bell alone.
pub fn at_fixed_loudness(bells: [Bell]) -> Strike {
  Strike { bells, softening: most_softening / 2 }
}

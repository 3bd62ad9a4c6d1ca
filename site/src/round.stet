// One puzzle: a chord, and the bell that's missing from it the second time.
import ./bell { Bell }
import ./chord { Chord }
import ./level { Level }
import ./overlap { Percent, overlap_in }

// With fewer, someone could tell the answer from the bells' names without listening.
const fewest_suspects = 2

pub type Round { pub readonly level: Level, pub readonly chord: Chord, pub readonly missing: Bell }
  claim @chord.bells.has(@missing)
  claim @level.least <= overlap_in(@chord, @missing) <= @level.most
  claim suits(@chord, @level)

// The bells whose absence would be as hard to hear as the level asks.
pub fn suspects(chord: Chord, level: Level) -> List<Bell> {
  chord.bells.filter(bell => level.allows(overlap_in(chord, bell)))
}

fn suits(chord: Chord, level: Level) -> Bool {
  chord.bells.size == level.bell_count
    and suspects(chord, level).size >= fewest_suspects
    and (not level.spares_outer_bells() or has_easier_outer_bells(chord, level))
}

fn has_easier_outer_bells(chord: Chord, level: Level) -> Bool {
  chord.bells.all(bell => not chord.is_outer(bell) or overlap_in(chord, bell) < level.least)
}

// Returns none unless the chord and its missing bell make a fair puzzle at this level.
pub fn Round.of(level: Level, chord: Chord, missing: Bell) -> Round? {
  claim if result is some(round) {
    round.level == level and round.chord == chord and round.missing == missing
  }

  if not chord.bells.has(missing) or not level.allows(overlap_in(chord, missing)) { return none }
  if not suits(chord, level) { return none }
  Round { level, chord, missing }
}

pub fn Round.overlap(self) -> Percent {
  claim @level.least <= result <= @level.most

  // However hard the level, there is always something left to listen for.
  claim result <= 85

  overlap_in(@chord, @missing)
}

pub fn Round.second_chord(self) -> List<Bell> {
  claim every bell: Bell {
    result.has(bell) == (@chord.bells.has(bell) and bell != @missing)
  }

  claim result.size == @chord.bells.size - 1

  @chord.without(@missing)
}

pub proof fn outer_bells_are_only_missed_in_easy_rounds(round: Round) {
  claim if round.chord.is_outer(round.missing) { round.overlap() < 40 }
}

// One puzzle: a chord, and the bell that's missing from it the second time.
import ./bell { Bell }
import ./chord { Chord, fewest_bells, has_clash }
import ./level { Level }
import ./overlap { Percent, overlap_in }

pub type Round { pub readonly level: Level, pub readonly chord: Chord, pub readonly missing: Bell }
  claim @chord.bells.has(@missing) and @chord.bells.size == @level.bell_count
  claim not has_clash(@chord.bells)
  claim @level.least <= overlap_in(@chord, @missing) <= @level.most
  claim if Int(@level) >= 2 { has_easier_outer_bells(@chord, @level) }
  // Another bell would suit the level too, so the level alone never settles the answer.
  claim any decoy in @chord.bells {
    decoy != @missing and @level.least <= overlap_in(@chord, decoy) <= @level.most
  }

fn has_easier_outer_bells(chord: Chord, level: Level) -> Bool {
  chord.bells.all(bell => not chord.is_outer(bell) or overlap_in(chord, bell) < level.least)
}

// Whether the level's band points to this bell as one that could be missing.
spec fn is_suspect(level: Level, chord: Chord, bell: Bell) -> Bool {
  chord.bells.has(bell) and level.least <= overlap_in(chord, bell) <= level.most
}

// Whether a chord can be used at this level, whichever bell is to be missing from it.
spec fn suits(level: Level, chord: Chord) -> Bool {
  (lowest, highest) = (chord.bells[0], chord.bells[chord.bells.size - 1])
  chord.bells.size == level.bell_count
    and not has_clash(chord.bells)
    and (Int(level) < 2 or max(overlap_in(chord, lowest), overlap_in(chord, highest)) < level.least)
}

// Returns none unless the chord and its missing bell make a fair puzzle at this level.
pub fn Round.of(level: Level, chord: Chord, missing: Bell) -> Round? {
  spec has_decoy = any decoy in chord.bells { decoy != missing and is_suspect(level, chord, decoy) }
  claim (result is not none)
    == (suits(level, chord) and is_suspect(level, chord, missing) and has_decoy)
  claim if result is some(round) {
    round.level == level and round.chord == chord and round.missing == missing
  }

  if not chord.bells.has(missing) or not level.allows(overlap_in(chord, missing)) { return none }
  if chord.bells.size != level.bell_count or has_clash(chord.bells) { return none }
  if level.spares_outer_bells() and not has_easier_outer_bells(chord, level) { return none }
  if not chord.bells.any(decoy => decoy != missing and level.allows(overlap_in(chord, decoy))) {
    return none
  }

  Round { level, chord, missing }
}

// Each level has its own size of chord.
fn level_for(chord: Chord) -> Level {
  claim result.bell_count == chord.bells.size

  Level.all[chord.bells.size - fewest_bells]
}

// All the rounds that a chord can make, which is one for each bell that could be missing.
pub fn fair_rounds(chord: Chord) -> List<Round> {
  claim every round: Round { result.has(round) == (round.chord == chord) }

  chord.bells.filter_map(bell => Round.of(level_for(chord), chord, bell))
}

pub fn is_playable(chord: Chord) -> Bool {
  claim result == (any round: Round { round.chord == chord })

  not fair_rounds(chord).is_empty()
}

pub fn Round.overlap(self) -> Percent {
  claim @level.least <= result <= @level.most

  // However hard the level, there is always something left to listen for.
  claim result <= 85

  overlap_in(@chord, @missing)
}

pub fn Round.second_chord(self) -> List<Bell> {
  claim every bell: Bell {
    result.has(bell) == (@chord.bells.has(bell) and bell != @missing)
  }

  claim result.size == @chord.bells.size - 1

  @chord.without(@missing)
}

pub proof fn outer_bells_are_only_missed_in_easy_rounds(round: Round) {
  spec bells = round.chord.bells
  claim if round.missing == bells[0] or round.missing == bells[bells.size - 1] {
    round.overlap() < 40 and Int(round.level) < 2
  }
}

// Every bell in the band makes a fair round of the same chord. So knowing the rules doesn't narrow
// the answer any further than the band does, and always leaves at least two bells.
pub proof fn any_suspect_could_be_missing(round: Round, bell: Bell) {
  claim (Round.of(round.level, round.chord, bell) is not none)
    == is_suspect(round.level, round.chord, bell)
  claim any other in round.chord.bells {
    other != round.missing and Round.of(round.level, round.chord, other) is not none
  }
}

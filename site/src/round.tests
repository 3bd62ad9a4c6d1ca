import ./bell { bells, named }
import ./chord { chord_of }

fn round_of(level: Level, names: Str, missing: Str) -> Round? {
  Round.of(level, chord_of(names), named(missing))
}

test "the second chord is the first without the missing bell" {
  round = round_of(:open, "C4 E5 G6", "E5") else panic("this round is fair")
  expect round.second_chord() == bells("C4 G6")
}

test "the missing bell has to be in the chord" { expect round_of(:open, "C4 E5 G6", "A5") is none }

test "a round is refused at a level that its overlap doesn't belong to" {
  // The overlaps are 37, 45, 32, 42 and 15.
  expect round_of(:tucked, "F♯4 C5 E5 G5 A6", "G5") is not none
  expect round_of(:tucked, "F♯4 C5 E5 G5 A6", "F♯4") is none
}

test "a round is refused if only one bell could be the answer" {
  // The overlaps are 35, 43 and 8.
  expect round_of(:open, "C4 G5 B6", "B6") is none
}

test "a hard round is refused if an outer bell is as well covered as the level asks" {
  // The overlaps are 42, 40, 52, 48 and 37, and then 33, 44, 45, 46 and 33.
  expect round_of(:tucked, "C4 E4 G4 B4 D5", "G4") is none
  expect round_of(:tucked, "C4 G4 D5 A5 E6", "G4") is not none
}

test "a round is refused if two of its bells are a semitone apart" {
  chord = chord_of("C4 G4 E5 F5")
  expect chord.bells.map(bell => overlap_in(chord, bell)) == [31, 33, 56, 50]
  expect Round.of(:shaded, chord, named("G4")) is none and not is_playable(chord)
}

test "a chord makes a round at its own level for each bell in that level's band" {
  for (names, overlaps, missing, level) in [
    ("F4 G4 E♭5 C6", [47, 27, 32, 49].list(), "G4 E♭5", Level.shaded),
    ("C4 G4 E6", [30, 24, 11].list(), "G4 E6", Level.open),
  ] {
    chord = chord_of(names)
    expect chord.bells.map(bell => overlap_in(chord, bell)) == overlaps
    expect fair_rounds(chord).map(round => round.missing) == bells(missing)
    expect fair_rounds(chord).all(round => round.level == level)
  }

  // The overlaps are 44, 14 and 38.
  expect not is_playable(chord_of("C4 E4 G5"))
}

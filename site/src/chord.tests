import ./bell { bells, named }

pub fn chord_of(names: Str) -> Chord { Chord.of(bells(names)) else panic("{names} isn't a chord") }

test "a chord can't double a note, at the same pitch or in another octave" {
  expect Chord.of(bells("C4 E4 G4")) is not none
  expect Chord.of(bells("C4 E4 E4 G4")) is none
  expect Chord.of(bells("C4 E4 G4 C6")) is none
}

test "a chord has three to seven bells, from low to high" {
  expect Chord.of([]) is none
  expect Chord.of(bells("C4 G4")) is none
  expect Chord.of(bells("C4 G4 E4")) is none
  expect Chord.of(bells("C4 D4 E4 F4 G4 A4 B4")) is not none
  expect Chord.of(bells("C4 D4 E4 F4 G4 A4 B4 C♯5")) is none
}

test "leaving out a bell keeps all the others" {
  chord = chord_of("C4 G4 E5 B5")
  expect chord.without(named("C4")) == bells("G4 E5 B5")
  expect chord.without(named("E5")) == bells("C4 G4 B5")
  expect chord.without(named("E4")) == chord.bells
}

test "the outer bells are the lowest and the highest" {
  chord = chord_of("C4 G4 E5 B5")
  expect chord.bells.filter(bell => chord.is_outer(bell)) == bells("C4 B5")
}

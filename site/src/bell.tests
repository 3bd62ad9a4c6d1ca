// Lets other tests write their bells by name, as in `bells("C4 G5")`.
pub fn bells(names: Str) -> List<Bell> { names.split(' ').list().map(name => named(name)) }

pub fn named(name: Str) -> Bell {
  for pitch in lowest_pitch..=highest_pitch {
    if (Bell { pitch }).name() == name { return Bell { pitch } }
  }

  panic("there is no bell called {name}")
}

test "a bell is named for its note and its octave" {
  names = [60, 61, 70, 71, 72, 96].map(pitch => (Bell { pitch }).name())
  expect names == ["C4", "C♯4", "B♭4", "B4", "C5", "C7"]
}

test "the bells are at concert pitch" {
  expect named("A4").hertz() == 440.0
  expect named("A5").hertz() == 880.0
  expect named("C4").hertz().is_near(261.63, 0.01)
}

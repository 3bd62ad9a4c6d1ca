import ./misses { some_rounds, unfound }

// Plays a whole practice rightly, and returns its chords.
fn find_all(edit misses: Misses) -> List<Chord> {
  var practice = Practice.of(misses, 0) else panic("nothing is listed")
  for seed in 1..=practice.chords.size {
    round = copy practice.round
    practice.guess(round.missing)
    _ = misses.find(round.chord)
    practice.move_on(seed)
  }

  practice.answers.map(answer => answer.round.chord)
}

test "a practice plays the first eight, and the next begins with those that have waited" {
  rounds = some_rounds(10)
  chords = rounds.map(round => round.chord)
  var misses = Misses(unfound(rounds))
  expect find_all(edit misses) == chords[..8]
  expect find_all(edit misses) == chords[8..] + chords[..6]
  expect misses.entries.map(miss => miss.chord) == chords[6..]
  expect misses.entries.all(miss => miss.has_find)

  expect find_all(edit misses) == chords[6..]
  expect Practice.of(misses, 0) is none
}

test "a practice's round can't be skipped, or answered twice" {
  var practice = Practice.of(Misses(unfound(some_rounds(2))), 0) else panic("two are listed")
  round = copy practice.round
  practice.move_on(1)
  expect practice.number == 1

  practice.guess(round.second_chord()[0])
  practice.guess(round.missing)
  expect practice.answers.map(answer => answer.is_right()) == [false]
}

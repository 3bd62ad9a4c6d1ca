import ./overlap { overlap_in }

test "every level has its size of chord and its band of overlap" (seed: Int) {
  for (level, size, least, most) in [
    (Level.open, 3, 0, 24),
    (Level.shaded, 4, 25, 39),
    (Level.tucked, 5, 40, 54),
    (Level.hidden, 6, 55, 64),
    (Level.buried, 7, 65, 85),
  ] {
    round = compose(level, seed)
    expect round.chord.bells.size == size
    expect least <= round.overlap() <= most
    expect not has_clash(round.chord.bells)
  }
}

// `compose` has no limit on its tries, so this is what says that it ends soon.
test "at every level, at least one proposal in 200 is fair, and they seldom repeat" {
  level = each(Level.all)
  var rng = random.new(1)
  fair = List.filled_by(3000, _ => propose(level, edit rng)).filter_map(round => round?.chord.bells)
  expect fair.size >= 15
  expect Set.of(fair[..15]).size >= 13
}

test "in chords that nothing has filtered, the outer bells have less cover than the inner ones" {
  count = each(4..=7)
  var rng = random.new(2), outer = 0, inner = 0
  for _ in 0..200 {
    chord =
      Chord.of(spread(choose_notes(count, edit rng), edit rng)) else panic("a note is doubled")
    for bell in chord.bells {
      if chord.is_outer(bell) {
        outer += overlap_in(chord, bell)
      } else {
        inner += overlap_in(chord, bell)
      }
    }
  }

  expect outer / 2 < inner / (count - 2)
}

test "the missing bell isn't always in the same place" {
  level = each(Level.all)
  places = List.filled_by(30, seed => {
    round = compose(level, seed)
    round.chord.bells.find(round.missing)
  })

  expect Set.of(places).size >= 3
}

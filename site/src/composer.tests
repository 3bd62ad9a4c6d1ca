import ./overlap { overlap_in }

test "every level has its size of chord and its band of overlap" (seed: Int) {
  for (level, size, least, most) in [
    (Level.open, 3, 0, 24),
    (Level.shaded, 4, 25, 39),
    (Level.tucked, 5, 40, 54),
    (Level.hidden, 6, 55, 64),
    (Level.buried, 7, 65, 85),
  ] {
    round = compose(level, seed)
    expect round.chord.bells.size == size
    expect least <= round.overlap() <= most
    expect not has_clash(round.chord.bells)
  }
}

// `compose` has no limit on its tries, so this is what says that it ends soon.
test "at every level, at least one proposal in 200 is fair, and they seldom repeat" {
  level = each(Level.all)
  var rng = random.new(1)
  fair = List.filled_by(3000, _ => propose(level, edit rng)).filter_map(round => round?.chord.bells)
  expect fair.size >= 15
  expect Set.of(fair[..15]).size >= 13
}

test "in chords that nothing has filtered, the outer bells have less cover than the inner ones" {
  count = each(4..=7)
  var rng = random.new(2), outer = 0, inner = 0
  for _ in 0..200 {
    chord =
      Chord.of(spread(choose_notes(count, edit rng), edit rng)) else panic("a note is doubled")
    for bell in chord.bells {
      if chord.is_outer(bell) {
        outer += overlap_in(chord, bell)
      } else {
        inner += overlap_in(chord, bell)
      }
    }
  }

  expect outer / 2 < inner / (count - 2)
}

test "the missing bell isn't always in the same place" {
  level = each(Level.all)
  places = List.filled_by(30, seed => {
    round = compose(level, seed)
    round.chord.bells.find(round.missing)
  })

  expect Set.of(places).size >= 3
}

fn many_rounds(level: Level) -> List<Round> { List.filled_by(1500, seed => compose(level, seed)) }

// The bells that the level's band leaves open, from low to high.
fn suspects(round: Round) -> List<Bell> {
  round.chord.bells.filter(
    bell => round.level.least <= overlap_in(round.chord, bell) <= round.level.most
  )
}

// A guesser lines up a round's suspects, and always picks the same place. This expects no place to
// do better or worse than luck, to within four standard deviations.
fn expect_only_luck(rounds: [Round], line_up: fn(Round) -> List<Bell>) {
  var surplus = [0.0; 7], variance = [0.0; 7]
  for round in rounds {
    line = line_up(round)
    chance = 1.0 / F64(line.size)
    for place, bell in line {
      surplus[place] += (if bell == round.missing { 1.0 } else { 0.0 }) - chance
      variance[place] += chance * (1.0 - chance)
    }
  }

  for place in 0..7 { expect surplus[place].abs() <= 4.0 * variance[place].sqrt() }
}

test "the bells in the band are equally likely to be missing, by pitch, overlap or note" {
  set_time_limit(120s)
  rounds = many_rounds(each(Level.all))
  expect_only_luck(rounds, round => suspects(round))
  expect_only_luck(rounds, round => suspects(round).reversed())
  expect_only_luck(
    rounds,
    round => suspects(round).sorted_by(bell => overlap_in(round.chord, bell)),
  )
  expect_only_luck(rounds, round => suspects(round).sorted_by(bell => bell.note()))
}

// README.md gives these figures.
test "how often a guess by the band alone is right" {
  set_time_limit(120s)
  (level, percent) = each(
    (Level.open, 38.0),
    (Level.shaded, 38.0),
    (Level.tucked, 47.0),
    (Level.hidden, 48.0),
    (Level.buried, 50.0),
  )
  rounds = many_rounds(level)
  var right = 0.0
  for round in rounds { right += 1.0 / F64(suspects(round).size) }
  expect (100.0 * right / F64(rounds.size)).is_near(percent, 1.0)
}

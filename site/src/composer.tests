import ./bell { named }
import ./chord { chord_of }
import ./overlap { overlap_in }

test "every level has its size of chord and its band of overlap" (seed: Int) {
  for (level, size, least, most) in [
    (Level.open, 3, 0, 24),
    (Level.shaded, 4, 25, 39),
    (Level.tucked, 5, 40, 54),
    (Level.hidden, 6, 55, 64),
    (Level.buried, 7, 65, 85),
  ] {
    round = compose(level, seed)
    expect round.chord.bells.size == size
    expect least <= round.overlap() <= most
    expect not has_clash(round.chord.bells)
  }
}

// `compose` has no limit on its tries, so this is what says that it ends soon.
test "at every level, at least one proposal in 200 is fair, and they seldom repeat" {
  level = each(Level.all)
  var rng = random.new(1)
  fair = List.filled_by(3000, _ => propose(level, edit rng)).filter_map(round => round?.chord.bells)
  expect fair.size >= 15
  expect Set.of(fair[..15]).size >= 13
}

test "in chords that nothing has filtered, the outer bells have less cover than the inner ones" {
  count = each(4..=7)
  var rng = random.new(2), outer = 0, inner = 0
  for _ in 0..200 {
    chord =
      Chord.of(spread(choose_notes(count, edit rng), edit rng)) else panic("a note is doubled")
    for bell in chord.bells {
      if chord.is_outer(bell) {
        outer += overlap_in(chord, bell)
      } else {
        inner += overlap_in(chord, bell)
      }
    }
  }

  expect outer / 2 < inner / (count - 2)
}

test "the missing bell isn't always in the same place" {
  level = each(Level.all)
  places = List.filled_by(30, seed => {
    round = compose(level, seed)
    round.chord.bells.find(round.missing)
  })

  expect Set.of(places).size >= 3
}

fn many_rounds(level: Level) -> List<Round> { List.filled_by(1500, seed => compose(level, seed)) }

// The bells that the level's band leaves open, from low to high.
fn suspects(round: Round) -> List<Bell> {
  round.chord.bells.filter(
    bell => round.level.least <= overlap_in(round.chord, bell) <= round.level.most
  )
}

// A guesser lines up a round's suspects, and always picks the same place. This expects no place to
// do better or worse than luck, to within four standard deviations.
fn expect_only_luck(rounds: [Round], line_up: fn(Round) -> List<Bell>) {
  var surplus = [0.0; 7], variance = [0.0; 7]
  for round in rounds {
    line = line_up(round)
    chance = 1.0 / F64(line.size)
    for place, bell in line {
      surplus[place] += (if bell == round.missing { 1.0 } else { 0.0 }) - chance
      variance[place] += chance * (1.0 - chance)
    }
  }

  for place in 0..7 { expect surplus[place].abs() <= 4.0 * variance[place].sqrt() }
}

test "the bells in the band are equally likely to be missing, by pitch, overlap or note" {
  set_time_limit(120s)
  rounds = many_rounds(each(Level.all))
  expect_only_luck(rounds, round => suspects(round))
  expect_only_luck(rounds, round => suspects(round).reversed())
  expect_only_luck(
    rounds,
    round => suspects(round).sorted_by(bell => overlap_in(round.chord, bell)),
  )
  expect_only_luck(rounds, round => suspects(round).sorted_by(bell => bell.note()))
}

test "a chord that's drawn again is as likely to miss any bell in the band" {
  set_time_limit(120s)
  first = compose(each(Level.all), each(0..3))
  rounds = List.filled_by(300, seed => redraw(first.chord, seed))
  expect rounds.all(round => round.level == first.level)
  expect_only_luck(rounds, round => suspects(round))
}

test "F4 G4 E♭5 C6 misses G4 and E♭5 about half of the time each, and never the others" {
  missing = List.filled_by(1000, seed => redraw(chord_of("F4 G4 E♭5 C6"), seed).missing)
  count = missing.count(bell => bell == named("G4"))
  expect 450 <= count <= 550 and missing.count(bell => bell == named("E♭5")) == 1000 - count
}

// README.md gives these figures.
test "how often a guess by the band alone is right" {
  set_time_limit(120s)
  (level, percent) = each(
    (Level.open, 38.0),
    (Level.shaded, 38.0),
    (Level.tucked, 47.0),
    (Level.hidden, 48.0),
    (Level.buried, 50.0),
  )
  rounds = many_rounds(level)
  var right = 0.0
  for round in rounds { right += 1.0 / F64(suspects(round).size) }
  expect (100.0 * right / F64(rounds.size)).is_near(percent, 1.0)
}

// Every way to take one item from each list.
fn combinations(lists: [List<Int>]) -> List<List<Int>> {
  first = lists.first() else return [[]]
  combinations(lists[1..]).flat_map(rest => first.map(item => [item] + rest))
}

// Every set of notes that a chord of this size can be made from.
fn every_harmony(count: Int) -> Set<List<Int>> {
  var harmonies = Set<List<Int>>()
  for colors in combinations(List.filled(count - 3, color_degrees[..])) {
    if Set.of(colors).size < colors.size { continue }
    for key in keys {
      for root in root_degrees {
        notes = ([0, 2, 4] + colors).map(degree => (key + major_scale[(root + degree) % 7]) % 12)
        harmonies.add(notes.sorted())
      }
    }
  }

  harmonies
}

// Every round that `compose` can give at a level, found by trying each voicing of each harmony.
pub fn every_round(level: Level) -> List<Round> {
  var rounds = List<Round>()
  for notes in every_harmony(level.bell_count) {
    for pitches in combinations(notes.map(note => [60 + note, 72 + note, 84 + note])) {
      bells = pitches.sorted().map(pitch => Bell { pitch })
      if has_clash(bells) { continue }
      chord = Chord.of(bells) else panic("a note is doubled")
      rounds.extend(bells.filter_map(missing => Round.of(level, chord, missing)))
    }
  }

  rounds
}

test "the list of every round has all that are composed" {
  set_time_limit(120s)
  level = each(Level.all)
  listed = Set.of(every_round(level).map(round => (round.chord.bells, round.missing)))
  for round in many_rounds(level) { expect listed.has((round.chord.bells, round.missing)) }
}

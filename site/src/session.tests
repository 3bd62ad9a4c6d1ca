import ./bell { named }
import ./misses { some_rounds, unfound }

fn wrong_bell(round: Round) -> Bell { round.second_chord()[0] }

test "a right answer leads up a level and a wrong one down, within the five levels" {
  var rehearsal = Session.rehearsal(:shaded, 0), levels = List<Int>(), points = 0
  for seed, is_right in [false, false, true, true, true, true, true, true] {
    round = copy rehearsal.round
    levels.push(round.level.number())
    _ = rehearsal.guess(if is_right { round.missing } else { wrong_bell(round) })
    if is_right { points += round.overlap() }
    rehearsal.move_on(seed)
  }

  expect levels == [2, 1, 1, 2, 3, 4, 5, 5]
  expect rehearsal.is_over() and rehearsal.number == 8
  expect rehearsal.found_count() == 6 and rehearsal.score() == points
}

test "a second guess doesn't count" {
  var rehearsal = Session.rehearsal(:open, 0)
  round = copy rehearsal.round
  _ = rehearsal.guess(wrong_bell(round))
  _ = rehearsal.guess(round.missing)
  expect rehearsal.answers.size == 1 and rehearsal.score() == 0
}

test "a round can't be skipped, or answered with a bell that isn't in it" {
  var rehearsal = Session.rehearsal(:open, 0)
  _ = rehearsal.guess(named("C7"))
  rehearsal.move_on(1)
  expect rehearsal == Session.rehearsal(:open, 0)
}

test "a listener who stays at the first level is given eight different chords" {
  first_seed = 8 * each(0..50)
  var rehearsal = Session.rehearsal(:open, first_seed)
  for later in 1..=8 {
    _ = rehearsal.guess(wrong_bell(rehearsal.round))
    rehearsal.move_on(first_seed + later)
  }

  expect Set.of(rehearsal.answers.map(answer => answer.round.chord.bells)).size == 8
}

// Plays a whole practice rightly, and returns its chords.
fn find_all(edit misses: Misses) -> List<Chord> {
  var practice = Session.practice(misses, 0) else panic("nothing is listed")
  for seed in 1..=practice.kind.length() {
    round = copy practice.round
    _ = practice.guess(round.missing)
    _ = misses.find(round.chord)
    practice.move_on(seed)
  }

  practice.answers.map(answer => answer.round.chord)
}

test "a practice plays the first eight, and the next begins with those that have waited" {
  rounds = some_rounds(10)
  chords = rounds.map(round => round.chord)
  var misses = Misses(unfound(rounds))
  expect find_all(edit misses) == chords[..8]
  expect find_all(edit misses) == chords[8..] + chords[..6]
  expect misses.entries.map(miss => miss.chord) == chords[6..]
  expect misses.entries.all(miss => miss.has_find)

  expect find_all(edit misses) == chords[6..]
  expect Session.practice(misses, 0) is none
}

test "a practice's round can't be skipped, or answered twice" {
  var practice = Session.practice(Misses(unfound(some_rounds(2))), 0) else panic("two are listed")
  round = copy practice.round
  practice.move_on(1)
  expect practice.number == 1

  _ = practice.guess(round.second_chord()[0])
  _ = practice.guess(round.missing)
  expect practice.answers.map(answer => answer.is_right()) == [false]
}

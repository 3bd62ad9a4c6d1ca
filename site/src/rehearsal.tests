import ./bell { named }

fn wrong_bell(round: Round) -> Bell { round.second_chord()[0] }

test "a right answer leads up a level and a wrong one down, within the five levels" {
  var rehearsal = Rehearsal(:shaded, 0), levels = List<Int>(), points = 0
  for seed, is_right in [false, false, true, true, true, true, true, true] {
    round = copy rehearsal.round
    levels.push(round.level.number())
    rehearsal.guess(if is_right { round.missing } else { wrong_bell(round) })
    if is_right { points += round.overlap() }
    rehearsal.move_on(seed)
  }

  expect levels == [2, 1, 1, 2, 3, 4, 5, 5]
  expect rehearsal.is_over() and rehearsal.number == 8
  expect rehearsal.found_count() == 6 and rehearsal.score() == points
}

test "a second guess doesn't count" {
  var rehearsal = Rehearsal(:open, 0)
  round = copy rehearsal.round
  rehearsal.guess(wrong_bell(round))
  rehearsal.guess(round.missing)
  expect rehearsal.answers.size == 1 and rehearsal.score() == 0
}

test "a round can't be skipped, or answered with a bell that isn't in it" {
  var rehearsal = Rehearsal(:open, 0)
  rehearsal.guess(named("C7"))
  rehearsal.move_on(1)
  expect rehearsal == Rehearsal(:open, 0)
}

test "a listener who stays at the first level is given eight different chords" {
  first_seed = 8 * each(0..50)
  var rehearsal = Rehearsal(:open, first_seed)
  for later in 1..=8 {
    rehearsal.guess(wrong_bell(rehearsal.round))
    rehearsal.move_on(first_seed + later)
  }

  expect Set.of(rehearsal.answers.map(answer => answer.round.chord.bells)).size == 8
}

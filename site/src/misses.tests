import ./chord { chord_of }
import ./composer { compose }

// Rounds of different chords, all at the first level.
pub fn some_rounds(count: Int) -> List<Round> {
  var rounds = List<Round>()
  for seed in 0..count {
    rounds.push(compose(:open, seed, played: rounds.map(round => round.chord)))
  }

  rounds
}

pub fn unfound(rounds: [Round]) -> List<Miss> {
  rounds.map(round => Miss { chord: round.chord, has_find: false })
}

test "it takes two finds running to clear a chord" {
  rounds = some_rounds(2)
  (first, second) = (rounds[0].chord, rounds[1].chord)
  var misses = Misses(unfound(rounds))
  expect misses.find(first) == :found_once
  expect misses.entries
    == [Miss { chord: second, has_find: false }, Miss { chord: first, has_find: true }]

  misses.miss(rounds[0])
  expect misses.find(first) == :found_once
  expect misses.find(first) == :cleared
  expect misses.find(first) == :not_listed
  expect misses.entries == unfound(rounds[1..])
}

test "in a full list, a chord that's missed again goes last, and a new one pushes out the first" {
  rounds = some_rounds(25)
  var saved = unfound(rounds[..24])
  saved[4].has_find = true
  var misses = Misses(saved)

  misses.miss(rounds[4])
  expect misses.entries == unfound(rounds[..4] + rounds[5..24] + [rounds[4]])
  misses.miss(rounds[24])
  expect misses.entries == unfound(rounds[1..4] + rounds[5..24] + [rounds[4], rounds[24]])
}

test "a saved chord that's repeated or unfair is passed over, and takes no other's place" {
  fair = unfound(some_rounds(25))
  unfair = Miss { chord: chord_of("C4 E4 G5"), has_find: false }
  repeated = Miss { ..fair[0], has_find: true }
  expect Misses(fair[..12] + [unfair, repeated] + fair[12..24]).entries == fair[..24]
  expect Misses(fair).entries == fair[1..]
}

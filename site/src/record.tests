test "a level's tally is of its own last 20 answers" (answers: List<(Level, Bool)>) {
  // The first level starts nearly full, so that short lists overflow it too.
  all = List.filled(18, (Level.open, true)) + answers
  var record = Record([])
  for (level, is_right) in all { record.add(level, is_right) }

  for level in Level.all {
    var right = 0, tried = 0
    for (at, is_right) in all.reversed() {
      if at != level or tried == 20 { continue }
      tried += 1
      if is_right { right += 1 }
    }

    expect record.tally(level) == Tally { right, tried }
  }
}

test "a saved level that's too long keeps its last 20" {
  expect Record([[true; 5] + [false; 19]]).tally(:open) == Tally { right: 1, tried: 20 }
}

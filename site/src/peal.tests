import ./bell { bells, named }

fn rung(names: Str) -> Peal {
  var peal = Peal()
  for bell in bells(names) { _ = peal.ring(bell) }
  peal
}

test "a fourth bell damps the one that was struck longest ago, whatever its pitch" {
  var peal = rung("G5 C4 E5")
  expect peal.ring(named("B5")) == bells("C4 E5")
  expect peal.bells == bells("C4 E5 B5")
}

test "a bell that's struck afresh becomes the newest, and damps no other" {
  expect rung("C4 E5 G5 C4").bells == bells("E5 G5 C4")
  expect rung("C4 E5 G5 E5").bells == bells("C4 G5 E5")
  expect rung("C4 C4 C4 C4").bells == bells("C4")
}

test "a bell that has ended leaves room for another" {
  var peal = rung("C4 E5 G5")
  peal.end(named("C4"))
  expect peal.bells == bells("E5 G5")
  expect peal.ring(named("B5")) == bells("E5 G5")
}

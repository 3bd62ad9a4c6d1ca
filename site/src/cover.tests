import ./bell { bells, named }

test "a bell a twelfth above another has its note covered, and its own twelfth left bare" {
  expect best_cover(named("G5"), bells("C4 E5"))
    == Cover { bell: named("C4"), tone: :twelfth, hidden: :note }
  expect clearest_tone(named("G5"), bells("C4 E5")) == :twelfth
}

test "the lower of those bells has it the other way round" {
  expect best_cover(named("C4"), bells("E5 G5"))
    == Cover { bell: named("G5"), tone: :note, hidden: :twelfth }
  expect clearest_tone(named("C4"), bells("E5 G5")) == :note
}

test "a bell far above the others has no cover" {
  expect best_cover(named("B6"), bells("C4 D4")) is none
}

import ./bell { bells, named }
import ./chord { chord_of }
import ./composer { compose }
import ./level { Level }

// The same idea with no tables or whole numbers: a curve in semitones, read at every quarter of
// one.
fn model_height(bell: Bell, pitch: F64) -> F64 {
  var total = 0.0
  for (ratio, strength) in [
    (1.0, 100.0), (2.0, 42.0), (3.0, 80.0), (4.0, 16.0), (5.04, 24.0), (6.0, 18.0),
  ] {
    peak = F64(bell.pitch) + (48.0 * ratio.log2()).round() / 4.0
    distance = (pitch - peak) / 1.5
    if distance.abs() < 1.0 { total += strength * (1.0 - distance * distance).powi(2) }
  }

  total
}

fn model_overlap(bell: Bell, rest: [Bell]) -> F64 {
  var whole = 0.0, covered = 0.0
  for quarter in -8..136 {
    pitch = F64(bell.pitch) + F64(quarter) / 4.0
    var cover = 0.0
    for other in rest { cover += model_height(other, pitch) }
    whole += model_height(bell, pitch)
    covered += min(model_height(bell, pitch), cover)
  }

  100.0 * covered / whole
}

test "the overlap agrees with a plain model, but for rounding" (bell: Bell, others: List<Bell>) {
  rest = others[..min(others.size, 6)]
  expect F64(overlap(bell, rest)).is_near(model_overlap(bell, rest) - 0.5, 1.0)
}

// The claims about levels, the ranking and the score all take `overlap_in` on trust.
test "in a real round, each bell's overlap agrees with the model" (level: Level, seed: Int) {
  chord = compose(level, seed).chord
  for bell in chord.bells {
    rest = chord.bells.filter(other => other != bell)
    expect F64(overlap_in(chord, bell)).is_near(model_overlap(bell, rest) - 0.5, 1.0)
  }
}

test "the overlap agrees with the model under the steepest cover" {
  rest = bells("C4 C4 C4 C4 C4 C4")
  expect overlap(named("D4"), rest) == 21 and model_overlap(named("D4"), rest).floor() == 21.0
}

test "nothing covers for a bell that rings alone, and its twin covers it all" (bell: Bell) {
  expect overlap(bell, []) == 0
  expect overlap(bell, [bell]) == 100
}

test "another bell never uncovers anything" (bell: Bell, first: Bell, second: Bell) {
  expect overlap(bell, [first, second]) >= overlap(bell, [first])
}

test "a bell hides in the twelfth of one far below it" {
  // G5's note lies under C4's twelfth (80), and its octave under C4's shimmer (18), out of 280.
  expect overlap(named("G5"), bells("C4")) == 35
  expect overlap(named("A5"), bells("C4")) == 2
}

test "the ranking puts an inner bell above the outer ones that cover for it" {
  ranked = ranking(chord_of("C4 G5 B6"))
  expect ranked.map(omission => "{omission.bell.name()} {omission.overlap}")
    == ["G5 43", "C4 35", "B6 8"]
}

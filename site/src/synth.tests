import ./bell { bells, named }
import ./composer { compose }
import ./level { Level }

fn decibels(samples: [F32]) -> F64 {
  var power = 0.0
  for sample in samples { power += F64(sample) * F64(sample) }
  10.0 * (power / F64(samples.size)).log10()
}

// How much of one frequency the samples have, by a Fourier sum.
fn amount_of(hertz: F64, samples: [F32]) -> F64 {
  var x = 0.0, y = 0.0
  for i, sample in samples {
    angle = tau * (hertz * F64(i) / 44100.0).floor_mod(1.0)
    x += F64(sample) * angle.cos()
    y += F64(sample) * angle.sin()
  }

  x.hypot(y)
}

test "a bell sounds its note and its overtones, and nothing between them" {
  samples = render(Strike { bells: bells("A4"), softening: 0 })
  note = amount_of(440.0, samples)
  for hertz in [880.0, 1320.0, 1760.0, 2217.6, 2640.0] {
    expect 0.1 * note < amount_of(hertz, samples) < note
  }

  for hertz in [220.0, 415.3, 466.2, 660.0, 2400.0] {
    expect amount_of(hertz, samples) < 0.02 * note
  }
}

test "a missing bell's note is gone from the sound, unless an overtone stands in for it" {
  full = render(Strike { bells: bells("C4 E5 G5"), softening: 0 })
  without_e = render(Strike { bells: bells("C4 G5"), softening: 0 })
  without_g = render(Strike { bells: bells("C4 E5"), softening: 0 })
  e = named("E5").hertz()
  expect amount_of(e, without_e) < 0.02 * amount_of(e, full)
  twelfth = 3.0 * named("C4").hertz()
  expect amount_of(twelfth, without_g) > 0.5 * amount_of(twelfth, full)
}

test "the measured level is the same whichever bell is missing, or if none is" {
  chord = compose(each(Level.all), 7).chord
  full = decibels(render(Strike { bells: chord.bells, softening: 3 }))
  for bell in chord.bells {
    expect decibels(render(Strike { bells: chord.without(bell), softening: 3 }))
      .is_near(full, 0.001)
  }
}

test "each step of softening takes off one decibel" {
  softening = each(0..=8)
  expect decibels(render(Strike { bells: bells("C4 E5 G5"), softening }))
    .is_near(-20.915 - F64(softening), 0.01)
}

test "the loudest chords never clip, and they start and end in silence" {
  round = compose(each(Level.all), each(0..8))
  for bells in [round.chord.bells, round.second_chord()] {
    samples = render(Strike { bells, softening: 0 })
    expect samples.all(sample => sample.abs() < 1.0)
    expect samples[0] == 0.0 and samples[samples.size - 1].abs() < 0.0001
  }
}

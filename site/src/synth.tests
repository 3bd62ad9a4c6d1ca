import ./bell { bells, named }
import ./composer { compose }
import ./level { Level }
import ./spectrum { height, note_step, tone_step }

fn decibels(samples: [F32]) -> F64 {
  var power = 0.0
  for sample in samples { power += F64(sample) * F64(sample) }
  10.0 * (power / F64(samples.size)).log10()
}

// How much of one frequency the samples have, by a Fourier sum.
fn amount_of(hertz: F64, samples: [F32]) -> F64 {
  var x = 0.0, y = 0.0
  for i, sample in samples {
    angle = tau * (hertz * F64(i) / 44100.0).floor_mod(1.0)
    x += F64(sample) * angle.cos()
    y += F64(sample) * angle.sin()
  }

  x.hypot(y)
}

// The samples in slices of a twentieth of a second, each faded in and out so that its tones can be
// told apart.
const slice_size = 2205

fn slices(samples: [F32]) -> List<List<F32>> {
  List.filled_by(samples.size / slice_size, slice => List.filled_by(slice_size, i => {
    fade = 0.5 - 0.5 * (tau * F64(i) / F64(slice_size)).cos()
    F32(fade * F64(samples[slice * slice_size + i]))
  }))
}

// The share of a sound's energy that's at one frequency, over the whole of its ring.
fn share_at(hertz: F64, sound: [List<F32>]) -> F64 {
  var part = 0.0, whole = 0.0
  for slice in sound {
    part += amount_of(hertz, slice).powi(2) * 3.0 / F64(slice_size)
    for sample in slice { whole += F64(sample).powi(2) }
  }

  part / whole
}

test "every bell's sound has the tones of its picture, at their pitches and heights, and no others" {
  bell = Bell { pitch: each(60..=96) }
  sound = slices(render(Strike { bells: [bell], softening: 0 }))
  shares = Tone.all.map(tone => share_at(bell.hertz() * tone.ratio, sound))
  expect math.sum(shares).is_near(1.0, 0.001)

  for i, tone in Tone.all {
    semitones = F64(tone_step(bell, tone) - note_step(bell)) / 4.0
    expect semitones.is_near(12.0 * tone.ratio.log2(), 0.125)

    // The note rings longest, so the release takes a little more from it than from the others.
    drawn = F64(height(bell, tone_step(bell, tone))) / F64(height(bell, note_step(bell)))
    expect ((shares[i] / shares[0]).sqrt() / drawn).is_near(1.0, 0.035)
  }
}

// The overlap adds up the bells' hills, and counts each bell alike.
test "a chord's sound is just its bells' sounds, in equal parts" {
  round = compose(each(Level.all), each(0..4))
  bells = each(round.chord.bells, round.second_chord())
  chord = render(Strike { bells, softening: 0 }).map(sample => F64(sample))
  var mix = List.filled(chord.size, 0.0)
  for bell in bells {
    for i, sample in render(Strike { bells: [bell], softening: 0 }) { mix[i] += F64(sample) }
  }

  likeness = math.dot(chord, mix) / (math.dot(chord, chord) * math.dot(mix, mix)).sqrt()
  expect likeness > 0.99999
}

test "a bell sounds its note and its overtones, and nothing between them" {
  samples = render(Strike { bells: bells("A4"), softening: 0 })
  note = amount_of(440.0, samples)
  for hertz in [880.0, 1320.0, 1760.0, 2217.6, 2640.0] {
    expect 0.1 * note < amount_of(hertz, samples) < note
  }

  for hertz in [220.0, 415.3, 466.2, 660.0, 2400.0] {
    expect amount_of(hertz, samples) < 0.02 * note
  }
}

test "a missing bell's note is gone from the sound, unless an overtone stands in for it" {
  full = render(Strike { bells: bells("C4 E5 G5"), softening: 0 })
  without_e = render(Strike { bells: bells("C4 G5"), softening: 0 })
  without_g = render(Strike { bells: bells("C4 E5"), softening: 0 })
  e = named("E5").hertz()
  expect amount_of(e, without_e) < 0.02 * amount_of(e, full)
  twelfth = 3.0 * named("C4").hertz()
  expect amount_of(twelfth, without_g) > 0.5 * amount_of(twelfth, full)
}

test "the measured level is the same whichever bell is missing, or if none is" {
  chord = compose(each(Level.all), 7).chord
  full = decibels(render(Strike { bells: chord.bells, softening: 3 }))
  for bell in chord.bells {
    expect decibels(render(Strike { bells: chord.without(bell), softening: 3 }))
      .is_near(full, 0.001)
  }
}

test "each step of softening takes off one decibel" {
  softening = each(0..=8)
  expect decibels(render(Strike { bells: bells("C4 E5 G5"), softening }))
    .is_near(-20.915 - F64(softening), 0.01)
}

// That they never clip is tested in headroom.tests.
test "the loudest chords start and end in silence" {
  round = compose(each(Level.all), each(0..8))
  for bells in [round.chord.bells, round.second_chord()] {
    samples = render(Strike { bells, softening: 0 })
    expect samples[0] == 0.0 and samples[samples.size - 1].abs() < 0.0001
  }
}

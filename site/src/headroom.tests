// No sound that the page can play clips. There are too many to render, so each is mixed from its
// bells' own samples, and only where they're loud enough to matter.
import math
import test_tabs { css, open_tab, wait }
import ./bell { Bell, highest_pitch, lowest_pitch }
import ./chord { Chord }
import ./composer { every_round }
import ./level { Level }
import ./peal { most_ringing }
import ./round { Round, fair_rounds }
import ./speaker { FakeSpeaker, Speaker, heard }
import ./strike { Strike, at_fixed_loudness }
import ./synth { render }

// A sample clips at 1. The rest is room for a browser that changes the sample rate.
const ceiling = 0.9

const block_size = 441

// One bell at full loudness. `peaks` has its greatest sample in each block, and `products` has its
// dot product with each bell of the set.
data Solo { wave: List<F64>, peaks: List<F64>, products: List<F64> }

fn wave_of(strike: Strike) -> List<F64> { render(strike).map(sample => F64(sample)) }

fn peak_of(wave: [F64]) -> F64 {
  var peak = 0.0
  for sample in wave { peak = max(peak, sample.abs()) }
  peak
}

fn every_solo() -> List<Solo> {
  waves = List.filled_by(37, i => wave_of(Strike {
    bells: [Bell { pitch: lowest_pitch + i }],
    softening: 0,
  }))

  waves.map(wave => Solo {
    wave,
    peaks: wave.chunks(block_size).list().map(block => peak_of(block)),
    products: waves.map(other => math.dot(wave, other)),
  })
}

// A strike's greatest sample, or `floor` if that's more.
fn mixed_peak(strike: Strike, solos: [Solo], floor: F64) -> F64 {
  places = strike.bells.map(bell => bell.pitch - lowest_pitch)
  energy = math.sum_of(places, a => math.sum_of(places, b => solos[a].products[b]))
  gain = (solos[0].products[0] / energy).sqrt() * 10.0.pow(-F64(strike.softening) / 20.0)

  var peak = floor
  for block in 0..solos[0].peaks.size {
    if gain * math.sum_of(places, place => solos[place].peaks[block]) <= peak { continue }
    var mix = [0.0; block_size]
    for place in places {
      for i, sample in solos[place].wave[block * block_size..][..block_size] { mix[i] += sample }
    }

    peak = max(peak, gain * peak_of(mix))
  }

  peak
}

// Each round's two chords at their loudest, and all that a comparison can make of the first.
fn strikes_of(rounds: [Round]) -> Set<Strike> {
  var strikes = Set<Strike>()
  for round in rounds {
    strikes.add(Strike { bells: round.chord.bells, softening: 0 })
    strikes.add(Strike { bells: round.second_chord(), softening: 0 })
    strikes.add(at_fixed_loudness(round.chord.bells))
    for bell in round.chord.bells { strikes.add(at_fixed_loudness(round.chord.without(bell))) }
  }

  strikes
}

fn every_strike(level: Level) -> Set<Strike> { strikes_of(every_round(level)) }

test "no chord of any round clips" {
  set_time_limit(120s)
  solos = every_solo()
  var worst: Strike? = none, highest = 0.0
  for strike in every_strike(each(Level.all)) {
    peak = mixed_peak(strike, solos, highest)
    if peak > highest { (worst, highest) = (strike, peak) }
  }

  expect highest < ceiling
  expect peak_of(wave_of(worst else panic("there are no rounds"))).is_near(highest, 0.002)
}

// Every chord of this size that starts with these bells, and has no clash or doubled note.
fn every_chord_from(bells: [Bell], size: Int) -> List<Chord> {
  if bells.size == size { return [Chord.of(bells) else panic("a note is doubled")] }

  var chords = List<Chord>()
  for pitch in bells[bells.size - 1].pitch + 2..=highest_pitch {
    if bells.any(bell => bell.note() == pitch % 12) { continue }
    chords.append(every_chord_from(bells + [Bell { pitch }], size))
  }

  chords
}

// A list that's been edited by hand can hold fair chords that the composer would never propose.
// Moving a chord up doesn't change its overlaps, so each shape is judged once, on C4.
test "no chord that can be practiced clips" {
  set_time_limit(300s)
  solos = every_solo()
  floor = 0.93
  for shape in every_chord_from([Bell { pitch: lowest_pitch }], each(Level.all).bell_count) {
    rounds = fair_rounds(shape)
    if rounds.is_empty() { continue }
    strikes = strikes_of(rounds)
    for rise in 0..=highest_pitch - shape.bells[shape.bells.size - 1].pitch {
      for strike in strikes {
        bells = strike.bells.map(bell => Bell { pitch: bell.pitch + rise })
        expect mixed_peak(Strike { ..strike, bells }, solos, floor) == floor
      }
    }
  }
}

test "mixing a chord gives the peak that rendering it does" {
  set_time_limit(120s)
  solos = every_solo()
  strikes = every_strike(each(Level.all)).keys()
  for i in 0..strikes.size by strikes.size / 40 {
    expect mixed_peak(strikes[i], solos, 0.0).is_near(peak_of(wave_of(strikes[i])), 0.002)
  }
}

// However they're timed, their sum can't pass the sum of their peaks.
test "no bell clips, alone or with the others that can ring on under it" {
  expect F64(most_ringing) * peak_of(wave_of(at_fixed_loudness([Bell { pitch: each(60..=96) }])))
    < ceiling
}

test "nothing clips on the first screen" with test_tabs, Speaker = FakeSpeaker {} {
  tab = open_tab("/")
  for name in tab.texts(css(".ringer .name")) {
    tab.click("Ring {name}")
    tab.click("With and without {name}")
    wait(5s)
  }

  expect heard().size == 15 and heard().all(strike => peak_of(wave_of(strike)) < ceiling)
}

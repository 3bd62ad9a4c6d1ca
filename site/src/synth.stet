// Turns a strike into samples. Each tone of each bell is a sine wave that fades away.
import math { tau }
import ./bell { Bell, Tone }
import ./strike { Strike }

pub const sample_rate = 44_100
pub const ring_time = 1900ms

const sample_count = sample_rate * ring_time.ms() / 1000

// The clapper takes a moment to set the bell going, and the end of its ring tapers to silence.
const attack_seconds = 0.003
const release_seconds = 0.4

// The root mean square of a strike at full loudness. It leaves room for the peak at the start.
const full_level = 0.09

// However many bells ring, and whichever they are, the level depends only on the softening.
pub fn render(strike: Strike) -> List<F32> {
  require not strike.bells.is_empty()

  var wave = List.filled(sample_count, 0.0)
  for bell in strike.bells {
    for tone in Tone.all { add_tone(edit wave, bell, tone) }
  }

  for i in 0..sample_count { wave[i] *= envelope(i) }

  level = full_level * 10.0.pow(-F64(strike.softening) / 20.0)
  gain = level / (math.dot(wave, wave) / F64(sample_count)).sqrt()
  wave.map(sample => F32(sample * gain))
}

// A point that spirals inward traces a fading sine wave, with no call of `sin` for each sample.
fn add_tone(edit wave: [F64], bell: Bell, tone: Tone) {
  angle = tau * bell.hertz() * tone.ratio / F64(sample_rate)
  fade = (-1.0 / (tone.seconds * F64(sample_rate))).exp()
  (cos, sin) = (fade * angle.cos(), fade * angle.sin())

  // A tone that fades sooner starts louder, so that over the whole ring it has its due strength.
  var x = F64(tone.strength) / tone.seconds.sqrt(), y = 0.0
  for edit sample in wave {
    sample += y
    (x, y) = (x * cos - y * sin, x * sin + y * cos)
  }
}

fn envelope(i: Int) -> F64 {
  attack = min(F64(i) / F64(sample_rate) / attack_seconds, 1.0)
  release = min(F64(sample_count - i) / F64(sample_rate) / release_seconds, 1.0)
  attack * release * release
}

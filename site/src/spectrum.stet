// How much sound there is at each pitch. The overlap is measured on these curves, and the picture
// of the gap draws the very same ones.
import ./bell { Bell, Tone, highest_pitch, lowest_pitch }

pub const steps_per_semitone = 4

// The ear blurs tones that are close together, so each is a hill that reaches this many steps to
// either side.
const blur = 6

// A bell's highest tone is 31 semitones above its note.
const highest_overtone = 31 * steps_per_semitone

// A spectrum has a height for each step, from the foot of the lowest bell's first hill to the foot
// of the highest bell's last.
pub const step_count = (highest_pitch - lowest_pitch) * steps_per_semitone + profile_size

const profile_size = blur + highest_overtone + blur + 1

// Every bell has this curve, moved along to its own pitch.
const profile: List<u16> = List.filled_by(profile_size, step => profile_height(step))

fn profile_height(step: Int) -> u16 {
  u16(Tone.all.sum(tone => hill(tone.strength, step - blur - steps_above_note(tone))))
}

// A hill's peak is ten times its strength, so that rounding its slopes loses little.
fn hill(strength: Int, distance: Int) -> Int {
  if distance.abs() >= blur { return 0 }
  10 * strength * (blur * blur - distance * distance).pow(2) / blur.pow(4)
}

fn steps_above_note(tone: Tone) -> Int {
  (tone.ratio.log2() * F64(12 * steps_per_semitone)).round().to_int_clamped()
}

// The step at which a bell's note peaks.
pub fn note_step(bell: Bell) -> Int { blur + (bell.pitch - lowest_pitch) * steps_per_semitone }

pub fn tone_step(bell: Bell, tone: Tone) -> Int { note_step(bell) + steps_above_note(tone) }

// The steps outside which a bell makes no sound.
pub fn first_step(bell: Bell) -> Int { note_step(bell) - blur }
pub fn last_step(bell: Bell) -> Int { first_step(bell) + profile_size - 1 }

pub fn height(bell: Bell, step: Int) -> u16 {
  if first_step(bell) <= step <= last_step(bell) { profile[step - first_step(bell)] } else { 0 }
}

pub fn joint_height(bells: [Bell], step: Int) -> Int { bells.sum(bell => Int(height(bell, step))) }

// One handbell, and the tones that it gives off.

// Pitches are counted in semitones, as MIDI counts them. These are the ends of a three-octave set,
// C4 and C7.
pub const lowest_pitch = 60
pub const highest_pitch = 96

pub type Pitch = Int where lowest_pitch <= it <= highest_pitch

pub data Bell { key pitch: Pitch }

const note_names: List<Text> = ["C", "C♯", "D", "E♭", "E", "F", "F♯", "G", "A♭", "A", "B♭", "B"]

// The bell's place in its octave, from 0 for C to 11 for B.
pub fn Bell.note(self) -> Int { @pitch % 12 }

pub fn Bell.name(self) -> Text { "{note_names[@note()]}{@pitch / 12 - 1}" }

pub fn Bell.hertz(self) -> F64 { 440.0 * (F64(@pitch - 69) / 12.0).exp2() }

// A founder tunes a handbell so that its strongest overtone is a twelfth above the note. `ratio` is
// a tone's frequency over the note's, `strength` is in hundredths of the note's, and `seconds` is
// how long it takes to fade to about a third. The sound and the overlap both come from this table.
pub table Tone  | label: Str      | ratio: F64 | strength: Int | seconds: F64 {
  note          | "note"          | 1.0        | 100           | 1.1
  octave        | "octave"        | 2.0        | 42            | 0.7
  twelfth       | "twelfth"       | 3.0        | 80            | 0.8
  double_octave | "double octave" | 4.0        | 16            | 0.45
  clang         | "clang"         | 5.04       | 24            | 0.3
  shimmer       | "shimmer"       | 6.0        | 18            | 0.4
}

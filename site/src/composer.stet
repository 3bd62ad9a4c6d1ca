// Builds chords to order. It only proposes them, and Round decides which are fair.
import random { Rng }
import ./bell { Bell, lowest_pitch }
import ./chord { Chord, has_clash }
import ./level { Level }
import ./round { Round, fair_rounds, is_playable }

const major_scale = [0, 2, 4, 5, 7, 9, 11]

// C, G, D, F, B flat and E flat, which are the keys that the bells' names spell properly.
const keys = [0, 7, 2, 5, 10, 3]

// The degrees of the scale, counted from 0, on which a tall stack of thirds sounds sweet.
const root_degrees = [0, 1, 3, 5]

// The degrees above its root that a chord may add to its third and fifth.
const color_degrees = [1, 3, 5, 6]

// Tries chords until one hides a bell as well as the level asks, and hasn't been played already.
pub fn compose(level: Level, seed: Int, played: [Chord] = []) -> Round {
  claim result.level == level and not played.has(result.chord)

  var rng = random.new(seed)
  loop {
    if propose(level, edit rng) is some(round) and not played.has(round.chord) { return round }
  }
}

// A new round of a chord that's been played before. Each bell that could be missing is as likely.
pub fn redraw(chord: Chord, seed: Int) -> Round {
  proved require is_playable(chord)
  claim result.chord == chord

  var rng = random.new(seed)
  pick(fair_rounds(chord), edit rng)
}

fn propose(level: Level, edit rng: Rng) -> Round? {
  bells = spread(choose_notes(level.bell_count, edit rng), edit rng)
  if has_clash(bells) { return none }
  Round.of(level, try Chord.of(bells), pick(bells, edit rng))
}

// A triad and some added notes from one key. Each note is from 0 to 11.
fn choose_notes(count: Int, edit rng: Rng) -> List<Int> {
  key = pick(keys, edit rng)
  root = pick(root_degrees, edit rng)
  degrees = [0, 2, 4] + rng.sample(color_degrees, count - 3)
  degrees.map(degree => (key + major_scale[(root + degree) % 7]) % 12)
}

// Puts each note in any of the three octaves.
fn spread(notes: [Int], edit rng: Rng) -> List<Bell> {
  bells = notes.map(note => Bell { pitch: lowest_pitch + 12 * rng.below(3) + note })
  bells.sorted_by(bell => bell.pitch)
}

fn pick<T: Copy>(choices: [T], edit rng: Rng) -> T { choices[rng.below(choices.size)] }

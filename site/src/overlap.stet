// How well the other bells cover for one that's missing.
import ./bell { Bell }
import ./chord { Chord, most_bells }
import ./spectrum { first_step, height, joint_height, last_step, note_step }

pub type Percent = Int where 0 <= it <= 100

// The share of the area under a bell's spectrum that also lies under the spectrum of `rest`,
// rounded down.
pub fn overlap(bell: Bell, rest: [Bell]) -> Percent {
  require rest.size <= most_bells

  var whole = 0, covered = 0
  for step in first_step(bell)..=last_step(bell) {
    invariant 0 <= covered <= whole <= (step - first_step(bell)) * 65535
    invariant step <= note_step(bell) or whole > 0

    own = Int(height(bell, step))
    whole += own
    covered += min(own, joint_height(rest, step))
  }

  100 * covered / whole
}

pub fn overlap_in(chord: Chord, bell: Bell) -> Percent { overlap(bell, chord.without(bell)) }

// One way in which a chord could go wrong.
pub data Omission { key bell: Bell, overlap: Percent }

// Every bell that could be left out, with the best hidden first.
pub fn ranking(chord: Chord) -> List<Omission> {
  claim is_permutation(result, chord.bells.map(bell => Omission {
    bell,
    overlap: overlap_in(chord, bell),
  }))

  claim every i in 1..result.size { result[i - 1].overlap >= result[i].overlap }

  var omissions = chord.bells.map(bell => Omission { bell, overlap: overlap_in(chord, bell) })
  omissions.sort_by(omission => -omission.overlap)
  omissions
}

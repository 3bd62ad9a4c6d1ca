// The bells that are rung together.
import ./bell { Bell }

pub const fewest_bells = 3
pub const most_bells = 7

// The bells run from low to high. No two have the same note, even in different octaves.
pub type Chord { pub readonly bells: List<Bell> }
  claim fewest_bells <= @bells.size <= most_bells
  claim has_no_doubling(@bells)

pub spec fn has_no_doubling(bells: [Bell]) -> Bool {
  every high in 0..bells.size {
    every low in 0..high {
      bells[low].pitch < bells[high].pitch and bells[low].pitch % 12 != bells[high].pitch % 12
    }
  }
}

// Bells a semitone apart beat against each other, which is ugly and would give the game away.
pub fn has_clash(bells: [Bell]) -> Bool {
  claim result == (any low in bells {
    any high in bells { high.pitch - low.pitch == 1 }
  })

  bells.any(bell => bells.any(other => other.pitch == bell.pitch + 1))
}

// Returns none if the bells are too few or too many, are out of order, or double a note.
pub fn Chord.of(bells: [Bell]) -> Chord? {
  claim (result is not none)
    == (fewest_bells <= bells.size <= most_bells and has_no_doubling(bells))
  claim if result is some(chord) { chord.bells == bells }

  if bells.size < fewest_bells or bells.size > most_bells { return none }
  for high in 0..bells.size {
    for low in 0..high {
      if bells[low].pitch >= bells[high].pitch { return none }
      if bells[low].note() == bells[high].note() { return none }
    }
  }

  Chord { bells }
}

// The bells that still ring when one stays silent.
pub fn Chord.without(self, silent: Bell) -> List<Bell> {
  claim every bell: Bell { result.has(bell) == (@bells.has(bell) and bell != silent) }
  claim if @bells.has(silent) { result.size == @bells.size - 1 }
  claim has_no_doubling(result)

  var rest = @bells
  if rest.find(silent) is some(place) { _ = rest.remove(place) }
  rest
}

// Whether this is the chord's lowest bell or its highest.
pub fn Chord.is_outer(self, bell: Bell) -> Bool {
  bell == @bells[0] or bell == @bells[@bells.size - 1]
}

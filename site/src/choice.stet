// The chosen bell, which is the one that was rung last. Before an answer, that's the guess that the
// listener has in mind.
import ./bell { Bell }
import ./playback

// It's cleared whenever a round, a screen or a review gives way to the next.
pub var bell: Bell? = none

pub fn ring(rung: Bell) {
  claim never uses Storage.set

  if playback.is_presenting { return }
  @bell = rung
  playback.ring_bell(rung)
}

pub fn clear() { @bell = none }

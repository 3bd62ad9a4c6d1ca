// The bells that were rung one by one and are still sounding, from the oldest strike to the newest.
import ./bell { Bell }

pub const most_ringing = 3

pub type Peal { pub readonly bells: List<Bell> }
  claim @bells.size <= 3
  claim every later in 0..@bells.size {
    every earlier in 0..later { @bells[earlier] != @bells[later] }
  }

pub fn Peal.new() -> Peal { Peal { bells: [] } }

// Returns the other bells that ring on under this one.
pub fn Peal.ring(edit self, bell: Bell) -> List<Bell> {
  spec others = (old @bells).filter(other => other != bell)
  claim result == others[(if others.size == 3 { 1 } else { 0 })..]
  claim @bells == result + [bell]

  // No bell is cut short, but for the oldest of three when a fourth comes in.
  claim every i, other in old @bells {
    @bells.has(other) or (i == 0 and old @bells.size == 3 and not (old @bells).has(bell))
  }

  var ringing_on = @bells.filter(other => other != bell)
  if ringing_on.size == most_ringing { _ = ringing_on.remove(0) }
  @bells = ringing_on + [bell]
  ringing_on
}

// For when a bell has died away.
pub fn Peal.end(edit self, bell: Bell) {
  claim @bells == (old @bells).filter(other => other != bell)

  @bells.retain(other => other != bell)
}

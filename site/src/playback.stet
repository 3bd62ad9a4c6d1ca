// What is ringing now. Only one thing rings at a time, so nothing can fill the second chord's gap.
import ./bell { Bell }
import ./speaker { Speaker }
import ./strike { Strike, steady }
import ./synth { ring_time }

pub var ringing: Strike? = none

// Counts the strikes, so that a view can start its animation again for each.
pub var strike_count = 0

pub var is_mute = false

pub fn ring_bell(bell: Bell) { play(steady([bell])) }

action play(strike: Strike) {
  restart if running

  @is_mute = not Speaker.play(strike)
  @ringing = strike
  @strike_count += 1
  await sleep(ring_time)
  @ringing = none
}

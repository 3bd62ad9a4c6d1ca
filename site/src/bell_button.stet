// A button that rings a bell and chooses it, on the stage or in the ranking.
import ./bell { Bell }
import ./choice
import ./touch

// When the first half of a double click uncovers a button, the page drops the second half.
// `is_safe_unseen` lets that half through, so it's only for a button that can't change an answer.
pub view BellButton(bell: Bell, is_safe_unseen: Bool = false, children: view(), ...button) {
  <button
    ...
    data-allow-double-press={if is_safe_unseen { "" } else { none }}
    on.click={choice.ring(bell)}
    on.touchend={for _ in 0..touch.end_taps(event.handle) { choice.ring(bell) }}
  >
    children()
  </button>
}

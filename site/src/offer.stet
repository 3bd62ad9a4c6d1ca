// The button that starts a practice, while there's something to practice.
import ./game
import ./notebook

pub view PracticeOffer() {
  live count = notebook.misses.entries.size

  if @count > 0 {
    <button on.click={game.start_practice()}>"Practice missed chords ({@count})"</button>
  }
}

// After a wrong answer, the button that plays what was guessed beside what was played.
import icons { Icon }
import ./answer { Answer }
import ./game
import ./playback

pub view Mistake(answer: Answer) {
  if answer.is_right() { return }
  <div class="mistake">
    <button on.click={game.play_mistake(answer)}>
      <Icon name={icons.volume_2}/>"Your guess, then the gap"
    </button>
    <ol>
      <li aria-current={playback.part == :without_guess}>"Your guess: no {answer.guess.name()}"</li>
      <li aria-current={playback.part == :without_missing}>
        "The gap: no {answer.round.missing.name()}"
      </li>
    </ol>
  </div>
}

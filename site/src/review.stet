// A finished round, to look at and listen to again.
import widgets/dialog
import ./answer { Answer }
import ./choice
import ./gap { Gap }
import ./mistake { Mistake }
import ./omissions { Omissions }
import ./playback

pub view Review(answer: Answer, number: Int, on.close) {
  live chosen = choice.bell else answer.round.missing

  fn close() {
    playback.stop()
    choice.clear()
    on.close()
  }

  <dialog.Dialog class="review" aria-label="Chord {number}" on.close={close()}>
    <header>
      <h2>"Chord {number}"</h2>
      <button on.click={close()}>"Close"</button>
    </header>
    <Mistake answer={answer}/>
    <div class="panels">
      <Gap chord={answer.round.chord} bell={@chosen}/>
      <Omissions chord={answer.round.chord} chosen={@chosen} answer={answer}/>
    </div>
  </dialog.Dialog>
}

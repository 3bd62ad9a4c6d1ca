// A finished round, to look at and listen to again.
import widgets/dialog
import ./answer { Answer }
import ./bell { Bell }
import ./gap { Gap }
import ./mistake { Mistake }
import ./omissions { Omissions }
import ./playback

pub view Review(answer: Answer, number: Int, on.close) {
  var chosen = answer.round.missing

  fn ring(bell: Bell) {
    @chosen = bell
    playback.ring_bell(bell)
  }

  fn close() {
    playback.stop()
    on.close()
  }

  <dialog.Dialog class="review" aria-label="Chord {number}" on.close={close()}>
    <header>
      <h2>"Chord {number}"</h2>
      <button on.click={close()}>"Close"</button>
    </header>
    <Mistake answer={answer}/>
    <div class="panels">
      <Gap chord={answer.round.chord} bell={@chosen}/>
      <Omissions
        chord={answer.round.chord}
        chosen={@chosen}
        answer={answer}
        on.choose={ring(value)}
      />
    </div>
  </dialog.Dialog>
}

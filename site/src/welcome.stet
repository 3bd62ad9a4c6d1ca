// The first screen, which has a chord to play with.
import ./bell { Bell }
import ./chord { Chord }
import ./game
import ./gap { Gap }
import ./playback
import ./stage { Stage }

// C4, E5, G5, B5 and D6. G5 sits squarely on C4's twelfth.
const sample_chord = Chord.of([60, 76, 79, 83, 86].map(pitch => Bell { pitch }))
  else panic("the sample doubles a note")

pub view Welcome() {
  var chosen = Bell { pitch: 79 }

  <Stage
    chord={sample_chord}
    chosen={@chosen}
    on.ring={
      @chosen = value
      playback.ring_bell(value)
    }
  >
    <h2>"Wilfred keeps missing his entrance."</h2>
    <p>
      "You'll hear a chord, and then the same chord without his bell. Ring the bells one by one "
      "to find which was silent. Try them now, with your sound on."
    </p>
  </Stage>
  <div class="controls">
    <button class="primary" autofocus on.click={game.start(:open)}>"Start the rehearsal"</button>
  </div>
  <div class="panels"><Gap chord={sample_chord} bell={@chosen}/></div>
}

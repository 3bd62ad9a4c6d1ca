// The first screen, which has a chord to play with.
import ./bell { Bell }
import ./choice
import ./chord { Chord }
import ./game
import ./gap { Gap }
import ./level { Level }
import ./offer { PracticeOffer }
import ./omissions { Omissions }
import ./stage { Stage }
import ./tallies { Tallies }

// C4, E5, G5, B5 and D6. G5 sits squarely on C4's twelfth.
const sample_chord = Chord.of([60, 76, 79, 83, 86].map(pitch => Bell { pitch }))
  else panic("the sample doubles a note")

// G5 is the chosen bell until one is rung.
const sample_bell = Bell { pitch: 79 }

// This outlasts the screen, so that the next rehearsal starts where the last one did.
var first_level = Level.open

pub view Welcome() {
  live chosen = choice.bell else sample_bell

  <Stage chord={sample_chord} chosen={@chosen}>
    <h2>"Wilfred keeps missing his entrance."</h2>
    <p>
      "You'll hear a chord, and then the same chord without his bell. Ring the bells one by one "
      "to find which was silent. Try them now, with your sound on."
    </p>
  </Stage>
  <div class="controls">
    <select aria-label="First level" value={edit @first_level}>
      for level in Level.all {
        <option value={level.name}>
          "Level {level.number()}: {level.title}, {level.bell_count} bells"
        </option>
      }
    </select>
    <button class="primary" autofocus on.click={game.start(@first_level)}>
      "Start the rehearsal"
    </button>
    <PracticeOffer/>
  </div>
  <div class="panels">
    <Gap chord={sample_chord} bell={@chosen}/>
    <Omissions chord={sample_chord} chosen={@chosen}/>
  </div>
  <Tallies/>
}

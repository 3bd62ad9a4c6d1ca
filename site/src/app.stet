// The page's frame.
import ./game
import ./playback
import ./playing { Playing }
import ./speaker { BrowserSpeaker, Speaker }
import ./welcome { Welcome }

with Speaker = BrowserSpeaker {}

view Page() {
  <main class="page dark">
    <header><h1>"The Silent Handbell"</h1></header>
    if playback.is_mute {
      <p class="alert danger" role="alert">"This browser can't play sound, so try another."</p>
    }
    if game.rehearsal is some(rehearsal) { <Playing rehearsal={rehearsal}/> } else { <Welcome/> }
  </main>
}

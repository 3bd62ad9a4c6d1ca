// The page's frame.
import ./playback
import ./speaker { BrowserSpeaker, Speaker }
import ./welcome { Welcome }

with Speaker = BrowserSpeaker {}

view Page() {
  <main class="page dark">
    <header><h1>"The Silent Handbell"</h1></header>
    if playback.is_mute {
      <p class="alert danger" role="alert">"This browser can't play sound, so try another."</p>
    }
    <Welcome/>
  </main>
}

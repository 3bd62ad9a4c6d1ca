// What the page is doing, and its keys.
import widgets/dialog
import widgets/shortcuts
import ./keys
import ./misses { most_misses }

pub view Help(on.close) {
  <dialog.Dialog class="help" aria-label="How it works" on.close={on.close()}>
    <header>
      <h2>"How it works"</h2>
      <button on.click={on.close()}>"Close"</button>
    </header>
    <p>
      <b>"A bell is more than its note. "</b>
      "It also sounds a row of higher tones, and the strongest is a twelfth above: an octave and a "
      "fifth. So when C4 rings you hear some G5 too, even if the G5 bell is silent."
    </p>
    <p>
      <b>"Bells ring on. "</b>
      "Ring C4 and then G5, and you can hear the new note arrive among the old one's overtones. Up "
      "to three bells ring at once, and a fourth damps the one that was struck longest ago. A chord "
      "damps them all, so that nothing fills its gap."
    </p>
    <p>
      <b>"Inner bells hide best. "</b>
      "Nothing sounds below the lowest bell, and little above the highest one's overtones. A bell "
      "in between can be covered from both sides. In a small chord, though, an outer bell can top "
      "the ranking, since the notes above the lowest bell cover its overtones. Each level picks "
      "chords by how much of the missing bell is covered, and in a rehearsal you score that many "
      "points for finding it."
    </p>
    <p>
      <b>"Loudness won't help. "</b>
      "Each chord is played at a random loudness, so half of the time the one with a bell missing "
      "is the louder."
    </p>
    <p>
      <b>"A tip. "</b>
      "Ring one bell, hum its note, and then play the second chord. If the bell is there, it will "
      "seem to step forward."
    </p>
    <p>
      <b>"Practice what you miss. "</b>
      "Each chord that fools you goes to the end of a list, which holds {most_misses}. A practice "
      "plays the first eight, and draws each one's missing bell afresh. Find it twice running to "
      "clear the chord, and miss it to start again. A practice has no points, and doesn't change "
      "your record or your best score."
    </p>
    <h3>"Keys in a round"</h3>
    <p>
      <kbd>"1"</kbd>" to "<kbd>"7"</kbd>" ring the bells, from the left. "<kbd>"Enter"</kbd>
      " then gives your answer, or goes on."
    </p>
    <shortcuts.Sheet commands={keys.replay_commands}/>
  </dialog.Dialog>
}

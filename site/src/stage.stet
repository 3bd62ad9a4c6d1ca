// The choir, which stands behind a draped table. Each bell is a button that rings it.
import ./bell { Bell }
import ./chord { Chord }
import ./handbell { Handbell, Metals }
import ./playback

// `children` are the words above the bells.
pub view Stage(chord: Chord, chosen: Bell?, children: view(), on.ring: Bell) {
  <section class="stage" aria-label="The choir">
    <Metals/>
    <div class="words" role="status">children()</div>
    <div class="choir">
      for bell in chord.bells {
        <Ringer bell={bell} is_chosen={chosen == bell} on.ring={on.ring(bell)}/>
      }
    </div>
  </section>
}

view Ringer(bell: Bell, is_chosen: Bool, on.ring) {
  live is_ringing = playback.ringing?.bells.has(bell) else false

  <button
    class="ringer plain"
    aria-label="Ring {bell.name()}"
    aria-pressed={is_chosen}
    on.click={on.ring()}
  >
    <span class="above-table">
      <Handbell key={playback.strike_count} bell={bell} is_ringing={@is_ringing}/>
    </span>
    <span class="name">{bell.name()}</span>
  </button>
}

// The choir, which stands behind a draped table. Each bell is a button that rings it.
import ./answer { Answer }
import ./bell { Bell }
import ./bell_button { BellButton }
import ./chord { Chord }
import ./handbell { Handbell, Metals }
import ./playback
import ./wilfred { Wilfred }

// `children` are the words above the bells. In the dark no bell moves, so that nobody can see which
// is silent.
pub view Stage(
  chord: Chord,
  chosen: Bell?,
  answer: Answer? = none,
  is_dark: Bool = false,
  is_waiting: Bool = false,
  children: view(),
) {
  // A screen reader mustn't talk over the chords.
  live is_hushed = playback.part is some(:first_chord | :second_chord)

  <section class="stage" class.unlit={is_dark} aria-label="The choir">
    <Metals/>
    <div class="words" role="status" aria-live={if @is_hushed { "off" } else { "polite" }}>
      children()
    </div>
    <div class="choir">
      for bell in chord.bells {
        <Ringer
          bell={bell}
          is_ringing={not is_dark and playback.ringing_bells.has(bell)}
          is_wilfred={answer?.round.missing == bell}
          aria-pressed={chosen == bell}
          aria-disabled={is_waiting}
        />
      }
    </div>
  </section>
}

view Ringer(bell: Bell, is_ringing: Bool, is_wilfred: Bool, ...button) {
  // A press that wasn't aimed at this bell could change the answer, so it isn't safe unseen.
  <BellButton bell={bell} class="ringer plain" aria-label="Ring {bell.name()}" ...>
    <span class="above-table">
      if is_wilfred { <Wilfred/> }
      <Handbell key={playback.strike_count(bell)} bell={bell} is_ringing={is_ringing}/>
    </span>
    <span class="name">{bell.name()}</span>
  </BellButton>
}

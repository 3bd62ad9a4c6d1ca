// The panels that show a chord's sound, before and after the answer.
import icons { Icon }
import ./bell { Bell, Tone }
import ./chord { Chord }
import ./cover { best_cover, clearest_tone }
import ./game
import ./overlap { overlap_in }
import ./skyline { Skyline }

// It's never told which bell is missing, so it can't give that away.
pub view FullSound(chord: Chord, bell: Bell?) {
  <section class="panel">
    <header><h2>"The sound of the full chord"</h2></header>
    <Skyline
      chord={chord}
      bell={bell}
      is_missing={false}
      label="The chord's tones, from low to high"
    />
    <p>
      "Each hill is one tone, from low on the left to high on the right. Ring a bell to light up its "
      "note and its overtones. The gap is drawn here once you've answered."
    </p>
  </section>
}

pub view Gap(chord: Chord, bell: Bell) {
  <section class="panel">
    <header>
      <h2>
        <SameSize chord={chord} bell={bell}>
          view words(named) { "The gap that {named.name()} leaves" }
        </SameSize>
      </h2>
      <ul class="legend">
        <li class="gap">"gap"</li>
        <li class="covered">"covered"</li>
        <li class="others">"other bells"</li>
      </ul>
      <button class="small" on.click={game.play_with_and_without(chord, bell)}>
        <Icon name={icons.volume_2}/>
        <SameSize chord={chord} bell={bell}>
          view words(named) { "With and without {named.name()}" }
        </SameSize>
      </button>
    </header>
    <Skyline
      chord={chord}
      bell={bell}
      is_missing={true}
      label="{bell.name()}'s tones behind those of the other bells"
    />
    <p class="story">
      <SameSize chord={chord} bell={bell}>
        view words(named) {
          rest = chord.without(named)
          <strong>"The others cover {overlap_in(chord, named)}% of {named.name()}. "</strong>
          "{cover_sentence(named, rest)} {clue_sentence(named, rest)}"
        }
      </SameSize>
    </p>
  </section>
}

// Shows one bell's words, with room for any other's. So the panel keeps its size when a bell is
// chosen, and the ranking stays under the finger that chose it.
view SameSize(chord: Chord, bell: Bell, words: view(Bell)) {
  <span class="same-size">
    <span>words(bell)</span>
    for other in chord.bells { <span class="unseen">words(other)</span> }
  </span>
}

fn cover_sentence(bell: Bell, rest: [Bell]) -> Text {
  cover = best_cover(bell, rest) else return "None of their tones lands squarely on it."
  "{cover.bell.name()}'s {cover.tone.label} lands on its {cover.hidden.label}."
}

fn clue_sentence(bell: Bell, rest: [Bell]) -> Text {
  tone = clearest_tone(bell, rest)
  "The best clue is its {tone.label}, at {(bell.hertz() * tone.ratio).to_fixed(0)} Hz."
}

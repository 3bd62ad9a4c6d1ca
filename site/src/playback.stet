// What is ringing now. Single bells ring on together, but a chord sounds alone, so that nothing can
// double one of its pitches or fill its gap.
import ./answer { Answer }
import ./bell { Bell }
import ./chord { Chord }
import ./peal { Peal }
import ./speaker { Speaker }
import ./strike { Hearing, Strike, at_fixed_loudness }
import ./synth { ring_time }

const pause_between_chords = 250ms

// Which chord is sounding: one of a round's, a half of "Your guess, then the gap", or either half
// of "With and without".
pub type Part = first_chord | second_chord | without_guess | without_missing | with_and_without

pub data Cue { part: Part, strike: Strike }

// These count only while `play` runs, so they can't be left set if it's stopped or panics.
var last_cue: Cue? = none
var is_first_hearing = false

live cue = if play.running { @last_cue } else { none }

var peal = Peal()

pub live part = @cue?.part
pub live ringing_bells: List<Bell> = @cue?.strike.bells else @peal.bells

var chord_count = 0
var ring_counts = Map<Bell, Int>()

// Counts a bell's strikes, so that a view can start its swing again for each. A chord counts for
// every bell, or this would tell which one was silent.
pub fn strike_count(bell: Bell) -> Int { @chord_count + (@ring_counts.get(bell) else 0) }

pub var is_mute = false

// True while a round's chords are played for the first time, which nothing should cut short.
pub live is_presenting = play.running and @is_first_hearing

pub fn present(hearing: Hearing) { play(both_cues(hearing), is_presentation: true) }

pub fn play_both(hearing: Hearing) { play(both_cues(hearing)) }

pub fn play_first(hearing: Hearing) { play(both_cues(hearing)[..1]) }

pub fn play_second(hearing: Hearing) { play(both_cues(hearing)[1..]) }

pub action ring_bell(bell: Bell) {
  overlap if running

  play.stop()
  ringing_on = @peal.ring(bell)
  @is_mute = not Speaker.play(at_fixed_loudness([bell]), ringing_on)
  @ring_counts.get_or_insert(bell, 0) += 1

  count = strike_count(bell)
  await sleep(ring_time)

  // If the bell has been struck afresh meanwhile, it's the later strike that ends it.
  if strike_count(bell) == count { @peal.end(bell) }
}

// Plays a chord with and without a bell, at one loudness, for when the answer is no secret.
pub fn play_with_and_without(chord: Chord, bell: Bell) {
  play([
    Cue { part: :with_and_without, strike: at_fixed_loudness(chord.bells) },
    Cue { part: :with_and_without, strike: at_fixed_loudness(chord.without(bell)) },
  ])
}

// Plays the chord as the listener thought it was, and then as it was, at one loudness.
pub fn play_mistake(answer: Answer) {
  play([
    Cue {
      part: :without_guess,
      strike: at_fixed_loudness(answer.round.chord.without(answer.guess)),
    },
    Cue { part: :without_missing, strike: at_fixed_loudness(answer.round.second_chord()) },
  ])
}

pub fn stop() {
  play.stop()
  @peal = Peal()
  Speaker.damp()
}

fn both_cues(hearing: Hearing) -> List<Cue> {
  claim result.size == 2
  claim every each_cue in result {
    (each_cue.part == :first_chord and each_cue.strike == hearing.first)
      or (each_cue.part == :second_chord and each_cue.strike == hearing.second)
  }

  [
    Cue { part: :first_chord, strike: hearing.first },
    Cue { part: :second_chord, strike: hearing.second },
  ]
}

action play(cues: List<Cue>, is_presentation: Bool = false) {
  restart if running

  @is_first_hearing = is_presentation
  for i, next in cues {
    if i > 0 { await sleep(pause_between_chords) }
    @is_mute = not Speaker.play(next.strike, [])
    @peal = Peal()
    @last_cue = next
    @chord_count += 1
    await sleep(ring_time)
  }
}

// The page's one way to make a sound. Tests put a fake in its place, and hear what's asked of it.
import browser
import ./bell { Bell }
import ./strike { Strike }
import ./synth

pub port Speaker {
  // Damps all but the single bells in `ringing_on`, and plays the strike. Returns false if the
  // browser has no sound.
  play(strike: Strike, ringing_on: List<Bell>) -> Bool
  damp()
}

// Long enough not to click. A new strike waits this long, so a damped one can't ring on into it.
const damping_seconds = 0.03

// A browser allows sound only after a click or a key press, so this is made for the first strike.
var context: AudioContext? = none

// The strikes that haven't been damped. Each has a volume of its own, so that it can fade alone.
data Voice { bells: List<Bell>, volume: GainNode }

var voices: List<Voice> = []

pub data BrowserSpeaker {}

pub BrowserSpeaker is Speaker {
  fn play(self, strike: Strike, ringing_on: List<Bell>) -> Bool {
    audio = open_audio() else return false
    start(audio, strike, ringing_on)
    true
  }

  fn damp(self) { damp_all_but([]) }
}

fn open_audio() -> AudioContext? {
  if @context is none and window.supports("AudioContext") {
    @context = AudioContext(sample_rate: synth.sample_rate) catch e {
      Log.line("couldn't open the sound: {e}")
      return none
    }
  }

  audio = try @context
  if audio.state != :running { wake(audio) }
  audio
}

// A phone suspends the sound when a call comes in, or the screen is locked.
action wake(audio: AudioContext) {
  restart if running

  await audio.resume() catch e { Log.line("couldn't resume the sound: {e}") }
}

fn start(audio: AudioContext, strike: Strike, ringing_on: [Bell]) {
  samples = synth.render(strike)
  buffer = audio.create_buffer(1, samples.size, synth.sample_rate)
  buffer.copy_to_channel(samples, 0)
  source = AudioBufferSourceNode(audio, buffer: buffer)
  gain = GainNode(audio)
  source.connect(gain)
  gain.connect(audio.destination)

  damp_all_but(ringing_on)
  source.start(audio.current_time + damping_seconds)
  @voices.push(Voice { bells: strike.bells, volume: gain })
}

fn damp_all_but(ringing_on: [Bell]) {
  var kept = List<Voice>()
  for voice in @voices {
    if voice.bells is [bell] and ringing_on.has(bell) {
      kept.push(voice)
    } else {
      fade_out(voice.volume)
    }
  }

  @voices = kept
}

fn fade_out(gain: GainNode) {
  now = gain.context.current_time
  gain.gain.set_value_at_time(1.0, now)
  gain.gain.linear_ramp_to_value_at_time(0.0, now + damping_seconds)
}

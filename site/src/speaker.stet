// The page's one way to make a sound. Tests put a fake in its place, and hear what's asked of it.
import browser
import ./strike { Strike }
import ./synth

pub port Speaker {
  // Damps whatever is ringing, and plays the strike. Returns false if the browser has no sound.
  play(strike: Strike) -> Bool
  damp()
}

// Long enough not to click. A new strike waits this long, so the old one can't ring on into it.
const damping_seconds = 0.03

// A browser allows sound only after a click or a key press, so this is made for the first strike.
var context: AudioContext? = none
var volume: GainNode? = none

pub data BrowserSpeaker {}

pub BrowserSpeaker is Speaker {
  fn play(self, strike: Strike) -> Bool {
    audio = open_audio() else return false
    start(audio, synth.render(strike))
    true
  }

  fn damp(self) { fade_out() }
}

fn open_audio() -> AudioContext? {
  if @context is none and window.supports("AudioContext") {
    @context = AudioContext(sample_rate: synth.sample_rate) catch e {
      Log.line("couldn't open the sound: {e}")
      return none
    }
  }

  audio = try @context
  if audio.state != :running { wake(audio) }
  audio
}

// A phone suspends the sound when a call comes in, or the screen is locked.
action wake(audio: AudioContext) {
  restart if running

  await audio.resume() catch e { Log.line("couldn't resume the sound: {e}") }
}

fn start(audio: AudioContext, samples: [F32]) {
  buffer = audio.create_buffer(1, samples.size, synth.sample_rate)
  buffer.copy_to_channel(samples, 0)
  source = AudioBufferSourceNode(audio, buffer: buffer)
  gain = GainNode(audio)
  source.connect(gain)
  gain.connect(audio.destination)

  fade_out()
  source.start(audio.current_time + damping_seconds)
  @volume = gain
}

fn fade_out() {
  gain = @volume.take() else return
  now = gain.context.current_time
  gain.gain.set_value_at_time(1.0, now)
  gain.gain.linear_ramp_to_value_at_time(0.0, now + damping_seconds)
}

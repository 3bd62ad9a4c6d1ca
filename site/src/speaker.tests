pub data FakeSpeaker { has_sound: Bool = true }

pub FakeSpeaker is Speaker {
  fn play(self, _strike: Strike, _ringing_on: List<Bell>) -> Bool { @has_sound }
  fn damp(self) {}
}

// All that the page has played so far, from first to last.
pub fn heard() -> List<Strike> { Speaker.play.calls.map(call => call.args.strike) }

pub fn names(strike: Strike) -> List<Text> { strike.bells.map(bell => bell.name()) }

pub fn last_heard() -> List<Text> { names(heard().last() else panic("nothing has been played")) }

// The names of the bells that were left ringing under the last strike, and then of its own.
pub fn last_mix() -> Text {
  call = Speaker.play.calls.last() else panic("nothing has been played")
  (call.args.ringing_on + call.args.strike.bells).map(bell => bell.name()).join(" ")
}

pub data FakeSpeaker { has_sound: Bool = true }

pub FakeSpeaker is Speaker {
  fn play(self, _strike: Strike) -> Bool { @has_sound }
  fn damp(self) {}
}

// All that the page has played so far, from first to last.
pub fn heard() -> List<Strike> { Speaker.play.calls.map(call => call.args.strike) }

pub fn names(strike: Strike) -> List<Text> { strike.bells.map(bell => bell.name()) }

pub fn last_heard() -> List<Text> { names(heard().last() else panic("nothing has been played")) }

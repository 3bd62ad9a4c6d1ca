// The keyboard's shortcuts in a round.
import widgets/shortcuts { Command }
import ./bell { Bell }
import ./choice
import ./chord { Chord }
import ./game { Replay }

pub type Shortcut = ring(Bell) | replay(Replay)

pub const replay_commands: List<Command<Shortcut>> = [
  Command { id: :replay(:both), label: "Hear both chords", keys: "b" },
  Command { id: :replay(:first), label: "Hear the first chord", keys: "f" },
  Command { id: :replay(:second), label: "Hear the second chord", keys: "s" },
]

var listener = shortcuts.Listener()

fn commands(chord: Chord) -> List<Command<Shortcut>> {
  var all = replay_commands
  for i, bell in chord.bells {
    all.push(Command { id: :ring(bell), label: "Ring {bell.name()}", keys: "{i + 1}" })
  }

  all
}

pub fn press(event: KeyEvent) {
  // An Enter that's held down would otherwise give the answer and then skip past it.
  if event.repeat {
    if event.key == "Enter" { event.prevent_default() }
    return
  }

  if game.shows_results { return }
  chord = game.session?.round.chord else return
  shortcut = @listener.press(event, commands(chord)) else return
  match shortcut {
    :ring(bell) => choice.ring(bell)
    :replay(which) => game.replay(which)
  }

  // This leaves Enter ready to give the answer, whatever was last clicked.
  Window.focus("go-on")
}

// The list and the record, as the browser keeps them. Someone may have edited the text, so each
// chord and each level is read by itself, and a damaged one costs no other.
import json { Json, RawJson }
import ./answer { Answer }
import ./bell { Bell, Pitch }
import ./chord { Chord }
import ./misses { Fate, Miss, Misses }
import ./record { Record }

// It doesn't say which bell was missing.
data SavedMiss { pitches: List<Pitch>, has_find: Bool = false }
SavedMiss is Json

pub type Saved { missed: List<SavedMiss> = [], marks: List<List<Bool>> = [] }
pub Saved is Json { is_saved = true }

pub fn Saved.new() -> Saved { Saved {} }

data Unread { missed: RawJson? = none, marks: RawJson? = none }
Unread is Json

// Returns none if the text isn't a JSON object.
pub fn salvage(text: Str) -> Saved? {
  unread = try json.try_decode<Unread>(text)
  Saved {
    missed: items(unread.missed).filter_map(item => json.try_decode<SavedMiss>(item.text())),
    marks: items(unread.marks).map(item => json.try_decode<List<Bool>>(item.text()) else []),
  }
}

fn items(part: RawJson?) -> List<RawJson> {
  list = part else return []
  json.try_decode<List<RawJson>>(list.text()) else []
}

pub fn Saved.misses(self) -> Misses { Misses(@missed.filter_map(saved => saved.miss())) }

pub fn Saved.record(self) -> Record { Record(@marks) }

fn SavedMiss.miss(self) -> Miss? {
  Miss { chord: try Chord.of(@pitches.map(pitch => Bell { pitch })), has_find: @has_find }
}

fn Saved.set_misses(edit self, misses: Misses) {
  @missed = misses.entries.map(miss => SavedMiss {
    pitches: miss.chord.bells.map(bell => bell.pitch),
    has_find: miss.has_find,
  })
}

pub fn Saved.add_rehearsed(edit self, answer: Answer) {
  claim if answer.guess == answer.round.missing { @missed == old @missed }

  var record = @record()
  record.add(answer.round.level, answer.is_right())
  @marks = record.marks
  if not answer.is_right() { @add_miss(answer) }
}

pub fn Saved.add_practiced(edit self, answer: Answer) -> Fate {
  claim @marks == old @marks
  claim (result == :listed) == (answer.guess != answer.round.missing)

  if not answer.is_right() {
    @add_miss(answer)
    return :listed
  }

  var misses = @misses()
  fate = misses.find(answer.round.chord)
  @set_misses(misses)
  fate
}

fn Saved.add_miss(edit self, answer: Answer) {
  var misses = @misses()
  misses.miss(answer.round)
  @set_misses(misses)
}

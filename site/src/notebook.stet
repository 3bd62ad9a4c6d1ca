// The listener's missed chords and record, which this browser keeps. They share a slot, so that an
// answer is saved in both or in neither.
import storage
import ./rehearsal { Answer }
import ./saved { Saved, salvage }

live slot = storage.slot("notebook", Saved(), from_text: salvage)

pub live misses = @slot.value.misses()
pub live record = @slot.value.record()

pub fn add_rehearsed(answer: Answer) { @slot.change(it => it.add_rehearsed(answer)) }

// The listener's missed chords and record, which this browser keeps. They share a slot, so that an
// answer is saved in both or in neither.
import storage
import widgets/dialog
import ./answer { Answer }
import ./misses { Fate }
import ./saved { Saved, salvage }

live slot = storage.slot("notebook", Saved(), from_text: salvage)

pub live misses = @slot.value.misses()
pub live record = @slot.value.record()

pub fn add_rehearsed(answer: Answer) { @slot.change(it => it.add_rehearsed(answer)) }

pub fn add_practiced(answer: Answer) -> Fate { @slot.change(it => it.add_practiced(answer)) }

pub action ask_to_forget() {
  skip if running

  detail = "This empties your record and your list of missed chords. Your best score is kept."
  is_sure = await dialog.confirm(
    "Forget your record?",
    detail: detail,
    accept: "Forget",
    decline: "Keep it",
    is_destructive: true,
  )
  if is_sure { forget() }
}

fn forget() {
  @slot.set(Saved())

  // A slot keeps a copy of any text that it couldn't wholly read.
  for copy_key in ["notebook.unread", "notebook.replaced"] {
    _ = Storage.set(:local, copy_key, none)
  }
}

import ./misses { some_rounds }

data Step { chord: u8, is_practice: Bool, is_right: Bool }

// README.md's rules for the list and the record, on chords that are just numbers.
data Model { order: List<Int> = [], finds: Map<Int, Int> = Map(), marks: List<Bool> = [] }

fn Model.apply(edit self, chord: Int, step: Step) {
  if not step.is_practice { @marks.push(step.is_right) }
  if step.is_right and not (step.is_practice and @order.has(chord)) { return }

  finds = if step.is_right { (@finds.get(chord) else 0) + 1 } else { 0 }
  @finds[chord] = finds
  @order = @order.filter(other => other != chord)
  if finds < 2 { @order.push(chord) }
  if @order.size == 25 { @order = @order[1..] }
}

test "answers that are saved and read back one by one match a plain model" (steps: List<Step>) {
  set_time_limit(120s)
  rounds = some_rounds(27)
  var saved = Saved(), model = Model {}

  // The list starts nearly full, so that short runs overflow it too.
  misses = List.filled_by(23, i => Step { chord: u8(i), is_practice: false, is_right: false })
  for step in misses + steps {
    chord = Int(step.chord) % rounds.size
    round = rounds[chord]
    guess = if step.is_right { round.missing } else { round.second_chord()[0] }
    if step.is_practice {
      _ = saved.add_practiced(Answer { round, guess })
    } else {
      saved.add_rehearsed(Answer { round, guess })
    }

    saved = salvage(json.encode(saved)) else panic("it can't be read back")
    model.apply(chord, step)
  }

  expect saved.misses().entries
    == model.order.map(i => Miss { chord: rounds[i].chord, has_find: model.finds.get(i) == 1 })
  expect saved.record().marks[0] == model.marks[model.marks.size - 20..]
}

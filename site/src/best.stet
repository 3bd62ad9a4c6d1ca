// The listener's best score, which this browser keeps.
import json { Json }
import storage

data Best { score: Size = 0 }
Best is Json

fn Best.raise_to(edit self, new_score: Int) -> Bool {
  claim @score == max(old @score, new_score)
  claim result == (@score > old @score)

  is_better = new_score > @score
  if is_better { @score = new_score }
  is_better
}

live saved = storage.slot("best", Best {})

pub live score = @saved.value.score

// Returns true if this beats the best so far.
pub fn record(new_score: Int) -> Bool { @saved.change(it => it.raise_to(new_score)) }

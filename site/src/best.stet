// The listener's best score, which this browser keeps.
import json { Json }
import storage

data Best { score: Size = 0 }
Best is Json

live saved = storage.slot("best", Best {})

pub live score = @saved.value.score

// Returns true if this beats the best so far.
pub fn record(new_score: Int) -> Bool {
  @saved.change(it => {
    is_better = new_score > it.score
    if is_better { it.score = new_score }
    is_better
  })
}

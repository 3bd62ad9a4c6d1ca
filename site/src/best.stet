// The listener's best score, which this browser keeps.
import json { Json }
import storage

data Best { score: Size = 0 }
Best is Json

fn Best.raise_to(edit self, new_score: Int) -> Bool {
  claim @score == max(old @score, new_score)
  claim result == (@score > old @score)

  is_better = new_score > @score
  if is_better { @score = new_score }
  is_better
}

live saved = storage.slot("best", Best {})

// Once its save has been refused, a slot doesn't hear other tabs, and can't be changed if one has
// saved. This second slot never saves, so it always has what the browser holds.
live in_browser = storage.slot("best", Best {}, on.outside_change: drop_refused_if_matched())

pub live score = max(@saved.value.score, @in_browser.value.score)

// Returns true if this beats the best so far.
pub fn record(new_score: Int) -> Bool { @saved.change(it => it.raise_to(new_score)) }

pub fn save_refused() {
  if @saved.has_failed { save_higher() }
}

// Saving what's there already ends the warning. A refused score that's still the higher waits for
// an answer, since every tab hears this at the same moment, and their saves could cross.
fn drop_refused_if_matched() {
  if @saved.has_failed and @in_browser.value.score >= @saved.value.score { save_higher() }
}

// Saves this tab's best score, or the browser's if that's higher.
fn save_higher() {
  @in_browser.read_again()
  @saved.set(Best { score: @score })
}

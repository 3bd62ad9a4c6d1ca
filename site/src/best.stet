// The listener's best score, which this browser keeps.
import json { Json }
import storage

data Best { score: Size = 0 }
Best is Json

fn Best.raise_to(edit self, new_score: Int) -> Bool {
  claim @score == max(old @score, new_score)
  claim result == (@score > old @score)

  is_better = new_score > @score
  if is_better { @score = new_score }
  is_better
}

// This holds a score even if the browser has refused to save it.
live in_tab = storage.slot("best", Best {})

// Once its save has been refused, a slot doesn't hear other tabs, and can't be changed if one has
// saved. This second slot never saves, so it always has what the browser holds.
live in_browser = storage.slot("best", Best {}, on.outside_change: retry_save_if_matched())

pub live score = max(@in_tab.value.score, @in_browser.value.score)

// The last rehearsal's score, if that beat the best. Another tab may beat it in turn.
var winning_score: Int? = none
pub live is_new = @winning_score == @score

// Takes a finished rehearsal's score, and saves it if it beats the best so far.
pub fn submit(new_score: Int) {
  is_better = @in_tab.change(it => it.raise_to(new_score))
  @winning_score = if is_better { new_score } else { none }
}

// Does nothing unless the browser has refused to save the best score.
pub fn retry_save() {
  if @in_tab.has_failed { save_higher() }
}

// Once another tab has saved as high a score, saving that again ends this tab's warning. A refused
// score that's still the higher waits for an answer, since every tab hears this at the same moment,
// and their saves could cross.
fn retry_save_if_matched() {
  if @in_tab.has_failed and @in_browser.value.score >= @in_tab.value.score { save_higher() }
}

// Saves this tab's best score, or the browser's if that's higher.
fn save_higher() {
  @in_browser.read_again()
  @in_tab.set(Best { score: @score })
}

// The best score, when storage is full and when other tabs are playing too.
import test_tabs { BrowserTab, css, open_tab }
import ./listener { started }
import ./notebook { play, play_each, tallies }
import ./speaker { FakeSpeaker, Speaker }

with test_tabs, Speaker = FakeSpeaker {}

fn is_warning(tab: BrowserTab) -> Bool {
  tab.has_text(css("body"), "Your changes couldn't be saved on this device.")
}

// Finds the first few bells of a rehearsal that has just begun, misses the rest, and returns its
// score.
fn finish(tab: BrowserTab, finds: Int) -> Int {
  _ = play_each(tab, List.filled_by(8, i => i < finds))
  shown = tab.texts(css(".progress .score"))[0]
  shown.cut(' ').0.to_int() else panic("{shown} is no score")
}

fn rehearse_again(tab: BrowserTab) {
  tab.click("Rehearse again")
  tab.click("Start the rehearsal")
}

// A tab that shows the results of a rehearsal which there was no room for. There's room now.
fn refused() -> (BrowserTab, Int) {
  tab = started()
  tab.set_storage_full(true)
  points = finish(tab, 2)
  tab.click("See how you did")
  expect points > 0 and is_warning(tab) and tab.stored(:local, "best") is none
  tab.set_storage_full(false)
  (tab, points)
}

test "a refused best score is saved with the next answer" {
  (tab, points) = refused()
  rehearse_again(tab)
  _ = play(tab, true)
  expect not is_warning(tab)

  tab.reload()
  expect tab.is_visible("Best score: {points}")
  expect tallies(tab)[..3] == ["2 of 6", "1 of 2", "0 of 1"]
}

test "a refused best score doesn't replace a higher one from another tab" {
  set_time_limit(120s)
  (tab, points) = refused()
  other = started()
  better = finish(other, 8)
  expect better > points

  rehearse_again(tab)
  _ = play(tab, true)
  for each_tab in [tab, other] {
    each_tab.reload()
    expect each_tab.is_visible("Best score: {better}")
  }
}

// The best score, also when storage is full and when other tabs are playing.
import json
import random
import test_tabs { BrowserTab, css, open_tab }
import ./listener { answer, entry, leave, listen, play, play_each, started, store, tallies }
import ./speaker { FakeSpeaker, Speaker }

with test_tabs, Speaker = FakeSpeaker {}

fn is_warning(tab: BrowserTab) -> Bool {
  tab.has_text(css("body"), "Your changes couldn't be saved on this device.")
}

fn points_so_far(tab: BrowserTab) -> Int {
  shown = tab.texts(css(".progress .score"))[0]
  shown.cut(' ').0.to_int() else panic("{shown} is no score")
}

// Finds the first few bells of a rehearsal that has just begun, and misses the rest.
fn finish(tab: BrowserTab, finds: Int) -> Int {
  _ = play_each(tab, List.filled_by(8, i => i < finds))
  points_so_far(tab)
}

fn rehearse_again(tab: BrowserTab) {
  tab.click("Rehearse again")
  tab.click("Start the rehearsal")
}

test "a worse rehearsal leaves the best score alone, and the next starts afresh" {
  tab = started()
  tab.store(:local, "best", `{"score":120}`)
  _ = play_each(tab, [false; 8])
  tab.click("See how you did")
  expect tab.texts(css(".finale dd")) == ["0", "0 of 8", "None", "120"]
  expect not tab.is_visible("New best score!")

  rehearse_again(tab)
  expect tab.is_visible("Chord 1 of 8") and tab.count(css(".missed")) == 0
}

test "a best score that another tab sets meanwhile stands, unless it's beaten" {
  tab = started(level: "tucked")
  points = play_each(tab, [true; 7]).sum(round => round.overlap)
  tab.click("Next chord")
  wrong = listen().second[0]

  // This tab isn't told, as when both finish at the same moment.
  rival = points + each(-1, 0, 1)
  tab.store(:local, "best", "\{\"score\":{rival}}", is_heard: false)
  answer(tab, wrong)
  tab.click("See how you did")
  expect tab.is_visible("New best score!") == (rival < points)
  tab.reload()
  expect tab.is_visible("Best score: {max(points, rival)}")
}

test "a damaged best score counts as none" {
  tab = open_tab("/")
  tab.store(:local, "best", each("nonsense", `{"score":-5}`))
  tab.reload()
  expect tab.texts(css(".page > header span")) == []
}

// A tab that shows the results of a rehearsal which there was no room for. There's room now.
fn refused() -> (BrowserTab, Int) {
  tab = started()
  tab.set_storage_full(true)
  points = finish(tab, 2)
  tab.click("See how you did")
  expect points > 0 and is_warning(tab) and tab.stored(:local, "best") is none
  tab.set_storage_full(false)
  (tab, points)
}

test "a refused best score is saved with the next answer" {
  (tab, points) = refused()
  rehearse_again(tab)
  _ = play(tab, true)
  expect not is_warning(tab)

  tab.reload()
  expect tab.is_visible("Best score: {points}")
  expect tallies(tab)[..3] == ["2 of 6", "1 of 2", "0 of 1"]
}

test "a refused best score doesn't replace a higher one from another tab" {
  set_time_limit(120s)
  (tab, points) = refused()
  other = started()
  better = finish(other, 8)
  expect better > points

  rehearse_again(tab)
  _ = play(tab, true)
  for each_tab in [tab, other] {
    each_tab.reload()
    expect each_tab.is_visible("Best score: {better}")
  }
}

fn saved_score(tab: BrowserTab) -> Int {
  json.parse(tab.stored(:local, "best") else return 0).at("score").int()
}

// Saves a score as another tab would, which is only if it beats the saved one.
fn save_rival(tab: BrowserTab, points: Int, is_heard: Bool = true) {
  if points <= saved_score(tab) { return }
  tab.store(:local, "best", json.fill(`{"score":?}`, points), is_heard: is_heard)
}

test "the warning goes when another tab saves as much as the only thing that was refused" {
  tab = started()
  tab.set_storage_full(true)
  points = finish(tab, 2)
  tab.set_storage_full(false)

  // A practice's answer saves the list and the record, but not the best score.
  tab.click("See how you did")
  tab.click(css("button", showing: "Practice missed"))
  _ = play(tab, false)
  expect is_warning(tab) and tab.stored(:local, "best") is none

  rival = points + each(-1, 0, 1)
  save_rival(tab, rival)
  expect is_warning(tab) == (rival < points) and saved_score(tab) == rival
}

type Step = switch_storage | finish_rehearsal | answer_rehearsal | answer_practice | rival

test "the best score is saved and shown as a plain model says, with full storage and other tabs" {
  set_time_limit(120s)
  var rng = random.new(each(0..12))
  tab = open_tab("/")
  store(tab, [entry("F4 G4 E♭5 C6")])

  // `highest` is of every rehearsal in any tab, and `on_disk` is what a reload would find.
  var highest = 0, on_disk = 0, is_full = false, is_up_to_date = true, finished = 0
  for _ in 0..20 {
    step = Step.all[rng.below(Step.all.size)]
    match step {
      :switch_storage => {
        is_full = not is_full
        tab.set_storage_full(is_full)
      }
      :finish_rehearsal => {
        finished += 1
        tab.click("Start the rehearsal")
        highest = max(highest, finish(tab, finished + rng.below(3) - 1))
        leave(tab)
        is_up_to_date = true
      }
      :answer_rehearsal => {
        tab.click("Start the rehearsal")
        _ = play(tab, false)
        leave(tab)
      }
      :answer_practice => {
        tab.click(css("button", showing: "Practice missed"))
        _ = play(tab, false)
        leave(tab)
      }
      :rival => {
        points = highest + 5 * (rng.below(3) - 1)
        if points <= on_disk { continue }
        is_up_to_date = rng.below(3) > 0
        save_rival(tab, points, is_heard: is_up_to_date)
        (highest, on_disk) = (max(highest, points), points)
      }
    }

    is_saved = not is_full and step is :finish_rehearsal | :answer_rehearsal
    if is_saved { on_disk = highest }
    expect saved_score(tab) == on_disk
    if is_saved { expect not is_warning(tab) }
    if on_disk < highest { expect is_warning(tab) }
    if is_up_to_date and highest > 0 { expect tab.is_visible("Best score: {highest}") }
  }
}

// The results' score, and then the label and the figure of the best.
fn final_scores(tab: BrowserTab) -> (Text, Text, Text) {
  figures = tab.texts(css(".finale dd"))
  (figures[0], tab.texts(css(".finale dt"))[3], figures[3])
}

test "a best score is no longer new once another tab has beaten it" {
  set_time_limit(120s)
  is_showing = each(false, true)
  tab = started()
  points = finish(tab, 1)
  if is_showing {
    tab.click("See how you did")
    expect final_scores(tab) == ("{points}", "New best score!", "{points}")
  }

  other = started()
  better = finish(other, 8)
  other.click("See how you did")
  expect final_scores(other) == ("{better}", "New best score!", "{better}")

  if not is_showing { tab.click("See how you did") }
  expect points > 0 and final_scores(tab) == ("{points}", "Best score", "{better}")
}

type Arrival = before_last_answer | before_results | on_results

test "a best score is new just if it beat the best when it finished, and hasn't been beaten since" {
  set_time_limit(120s)
  (arrival, margin, is_full) = (Arrival.all[each(0..3)], each(-1, 0, 1), each(false, true))
  tab = started()
  tab.set_storage_full(is_full)
  _ = play_each(tab, List.filled_by(7, i => i == 0))
  points = points_so_far(tab)
  rival = points + margin

  if arrival == :before_last_answer { save_rival(tab, rival) }
  tab.click("Next chord")
  _ = play(tab, false)
  if arrival == :before_results { save_rival(tab, rival) }
  tab.click("See how you did")
  if arrival == :on_results { save_rival(tab, rival) }

  // A tie goes to whichever finished first.
  has_won = rival < points or (rival == points and arrival != :before_last_answer)
  label = if has_won { "New best score!" } else { "Best score" }
  expect final_scores(tab) == ("{points}", label, "{max(points, rival)}")
  expect tab.count(css(".finale .new-best")) == (if has_won { 1 } else { 0 })

  // The words don't carry over to the next rehearsal.
  rehearse_again(tab)
  _ = finish(tab, 0)
  tab.click("See how you did")
  expect final_scores(tab) == ("0", "Best score", "{max(points, rival)}")
}

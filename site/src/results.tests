import test_tabs { BrowserTab, css, open_tab, role, wait }
import ./listener { Played, answer, listen, play_each, started }
import ./speaker { FakeSpeaker, Speaker, heard, last_heard }

with test_tabs, Speaker = FakeSpeaker {}

fn points(round: Played) -> Int {
  if round.guess == round.missing { round.overlap } else { 0 }
}

test "a whole rehearsal is added up, listed and remembered" {
  tab = started()
  played = play_each(tab, [true, true, true, true, false, false, true, false])
  score = played.sum(points)
  expect played.map(round => round.bell_count) == [3, 4, 5, 6, 7, 6, 5, 6]
  expect tab.texts(css(".progress > :is(span, b)")) == ["Chord 8 of 8", "{score} points"]
  expect tab.count(css(".found")) == 5 and tab.count(css(".missed")) == 3

  tab.click("See how you did")
  expect tab.is_visible("Wilfred suspects that you're on to him.")
  expect tab.texts(css(".finale dd")) == ["{score}", "5 of 8", "{played[3].overlap}%", "{score}"]
  expect tab.is_visible("New best score!")

  titles = ["In the open", "Shaded", "Tucked in", "Well hidden", "Buried"]
  for i, round in played {
    expect tab.texts(css("tbody tr"))[i]
      == "{i + 1} {titles[round.bell_count - 3]} {round.missing} {round.guess} {round.overlap}% {points(round)} Review"
  }

  tab.reload()
  expect tab.is_visible("Best score: {score}")
}

test "a worse rehearsal leaves the best score alone, and the next starts afresh" {
  tab = started()
  tab.store(:local, "best", `{"score":120}`)
  _ = play_each(tab, [false; 8])
  tab.click("See how you did")
  expect tab.texts(css(".finale dd")) == ["0", "0 of 8", "None", "120"]
  expect not tab.is_visible("New best score!")

  tab.click("Rehearse again")
  tab.click("Start the rehearsal")
  expect tab.is_visible("Chord 1 of 8") and tab.count(css(".missed")) == 0
}

test "a best score that another tab sets meanwhile stands, unless it's beaten" {
  tab = started(level: "tucked")
  score = play_each(tab, [true; 7]).sum(points)
  tab.click("Next chord")
  wrong = listen().second[0]

  // This tab isn't told, as when both finish at the same moment.
  rival = score + each(-1, 0, 1)
  tab.store(:local, "best", "\{\"score\":{rival}}", is_heard: false)
  answer(tab, wrong)
  tab.click("See how you did")
  expect tab.is_visible("New best score!") == (rival < score)
  tab.reload()
  expect tab.is_visible("Best score: {max(score, rival)}")
}

test "a round can be reviewed, even after the table is sorted" {
  tab = started(level: "buried")
  played = play_each(tab, [false; 8])
  tab.click("See how you did")
  tab.click("Covered")
  tab.click("Review chord 2")
  expect tab.texts(css(".story strong"))
    == ["The others cover {played[1].overlap}% of {played[1].missing}."]
  tab.click("With and without {played[1].missing}")
  expect last_heard().size == 6

  // Closing it stops the second chord from coming.
  tab.click("Close")
  wait(5s)
  expect last_heard().size == 6 and tab.count(role(:dialog)) == 0
}

test "a review rings any of its bells, and the round's keys rest once it's over" {
  tab = started()
  played = play_each(tab, [true; 8])
  tab.click("See how you did")
  expect tab.is_visible("Wilfred has nowhere left to hide.")
  before = heard().size
  for key in ["1", "b", "f", "s"] { tab.press(key) }
  expect heard().size == before

  tab.click("Review chord 3")
  other = tab.texts(css(".omissions b")).filter(name => name != played[2].missing)[0]
  tab.click(css(".omissions b", text: other))
  expect last_heard() == [other] and tab.is_visible("The gap that {other} leaves")
}

test "starting over in the middle of the first chord silences the choir, and frees the bells" {
  tab = started()
  wait(1s)
  tab.click("Start over")
  wait(5s)
  expect heard().size == 1 and Speaker.damp.calls.size == 1

  tab.click("Start the rehearsal")
  answer(tab, listen().missing())
  expect tab.count(css(".found")) == 1
}

test "starting over asks before it throws away answers" {
  tab = started()
  _ = play_each(tab, [true])
  tab.click("Start over")
  tab.click("Stay")
  expect tab.count(css(".found")) == 1
  tab.click("Start over")
  tab.click("Leave")
  expect tab.is_visible("Start the rehearsal") and tab.stored(:local, "best") is none
}

test "starting over after the last answer asks before it throws away the results" {
  tab = started()
  _ = play_each(tab, [true; 8])
  tab.click("Start over")
  expect tab.has_text(css("dialog"), "You won't see its results.")
  tab.click("Stay")
  tab.click("See how you did")
  expect tab.texts(css(".finale dd"))[1] == "8 of 8"
}

test "a reload asks before it throws away answers" {
  tab = started()
  _ = play_each(tab, [true])
  tab.reload()
  expect tab.browser_messages() == ["Leave site?"]
}

test "every way out asks first just when there are answers whose results haven't been shown" {
  set_time_limit(120s)
  (answer_count, next_step) =
    each((0, ""), (1, ""), (1, "Next chord"), (7, "Next chord"), (8, ""), (8, "See how you did"))
  tab = started()
  _ = play_each(tab, List.filled(answer_count, false))
  if next_step != "" { tab.click(next_step) }

  is_on_results = next_step == "See how you did"
  if each(false, true) {
    tab.reload()
  } else {
    tab.click(if is_on_results { "Rehearse again" } else { "Start over" })
  }

  questions = tab.browser_messages().size + tab.count(css("dialog"))
  expect questions == (if answer_count > 0 and not is_on_results { 1 } else { 0 })
  if tab.count(css("dialog")) > 0 { tab.click("Leave") }
  expect tab.is_visible("Start the rehearsal")

  // There's nothing left to lose.
  before = tab.browser_messages().size
  tab.reload()
  expect tab.browser_messages().size == before
}

test "a damaged best score counts as none" {
  tab = open_tab("/")
  tab.store(:local, "best", each("nonsense", `{"score":-5}`))
  tab.reload()
  expect tab.texts(css(".page > header span")) == []
}

// Leaving a rehearsal or a practice, by a button or a reload.
import test_tabs { css, wait }
import ./listener { answer, entry, listed, listen, play_each, practicing, started }
import ./speaker { FakeSpeaker, Speaker, heard }

with test_tabs, Speaker = FakeSpeaker {}

test "starting over in the middle of the first chord silences the choir, and frees the bells" {
  tab = started()
  wait(1s)
  tab.click("Start over")
  wait(5s)
  expect heard().size == 1 and Speaker.damp.calls.size == 1

  tab.click("Start the rehearsal")
  answer(tab, listen().missing())
  expect tab.count(css(".found")) == 1
}

test "starting over asks before it throws away answers" {
  tab = started()
  _ = play_each(tab, [true])
  tab.click("Start over")
  expect tab.has_text(css("dialog"), "Leave this rehearsal?")
  expect tab.has_text(css("dialog"), "Its score won't count.")
  tab.click("Stay")
  expect tab.count(css(".found")) == 1
  tab.click("Start over")
  tab.click("Leave")
  expect tab.is_visible("Start the rehearsal") and tab.stored(:local, "best") is none
}

test "starting over after the last answer asks before it throws away the results" {
  tab = started()
  _ = play_each(tab, [true; 8])
  tab.click("Start over")
  expect tab.has_text(css("dialog"), "You won't see its results.")
  tab.click("Stay")
  tab.click("See how you did")
  expect tab.texts(css(".finale dd"))[1] == "8 of 8"
}

test "a reload asks before it throws away answers" {
  tab = started()
  _ = play_each(tab, [true])
  tab.reload()
  expect tab.browser_messages() == ["Leave site?"]
}

test "every way out asks first just when there are answers whose results haven't been shown" {
  set_time_limit(120s)
  (answer_count, next_step) =
    each((0, ""), (1, ""), (1, "Next chord"), (7, "Next chord"), (8, ""), (8, "See how you did"))
  tab = started()
  _ = play_each(tab, List.filled(answer_count, false))
  if next_step != "" { tab.click(next_step) }

  is_on_results = next_step == "See how you did"
  if each(false, true) {
    tab.reload()
  } else {
    tab.click(if is_on_results { "Rehearse again" } else { "Start over" })
  }

  questions = tab.browser_messages().size + tab.count(css("dialog"))
  expect questions == (if answer_count > 0 and not is_on_results { 1 } else { 0 })
  if tab.count(css("dialog")) > 0 { tab.click("Leave") }
  expect tab.is_visible("Start the rehearsal")

  // There's nothing left to lose.
  before = tab.browser_messages().size
  tab.reload()
  expect tab.browser_messages().size == before
}

test "leaving a practice asks just when there are unseen results, and keeps its answers" {
  set_time_limit(120s)
  (answer_count, next_step) =
    each((0, ""), (1, ""), (1, "Next chord"), (2, ""), (2, "See how you did"))
  tab = practicing([entry("F4 G4 E♭5 C6"), entry("C4 G4 E6")])
  _ = play_each(tab, List.filled(answer_count, true))
  if next_step != "" { tab.click(next_step) }

  is_on_results = next_step == "See how you did"
  if each(false, true) {
    tab.reload()
  } else {
    tab.click(if is_on_results { "Back to the start" } else { "Start over" })
  }

  questions = tab.browser_messages().size + tab.count(css("dialog"))
  expect questions == (if answer_count > 0 and not is_on_results { 1 } else { 0 })
  if tab.count(css("dialog")) > 0 {
    expect tab.has_text(css("dialog"), "Leave this practice?")
    expect tab.has_text(
      css("dialog"),
      "You won't see its results. Your answers so far still count.",
    )
    tab.click("Leave")
  }

  expect tab.is_visible("Start the rehearsal")
  expect listed(tab).count(chord => chord.ends_with("*")) == answer_count
}

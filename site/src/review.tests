import test_tabs { css, role, wait }
import ./listener { answer, entry, listen, play_each, practicing, started }
import ./speaker { FakeSpeaker, Speaker, heard, last_heard }

with test_tabs, Speaker = FakeSpeaker {}

test "a round can be reviewed, even after the table is sorted" {
  tab = started(level: "buried")
  played = play_each(tab, [false; 8])
  tab.click("See how you did")
  tab.click("Covered")
  tab.click("Review chord 2")
  expect tab.texts(css(".story strong"))
    == ["The others cover {played[1].overlap}% of {played[1].missing}."]
  tab.click("With and without {played[1].missing}")
  expect last_heard().size == 6

  // Closing it stops the second chord from coming.
  tab.click("Close")
  wait(5s)
  expect last_heard().size == 6 and tab.count(role(:dialog)) == 0
}

test "a review rings any of its bells, and the round's keys rest once it's over" {
  tab = started()
  played = play_each(tab, [true; 8])
  tab.click("See how you did")
  expect tab.is_visible("Wilfred has nowhere left to hide.")
  before = heard().size
  for key in ["1", "b", "f", "s"] { tab.press(key) }
  expect heard().size == before

  tab.click("Review chord 3")
  other = tab.texts(css(".omissions b")).filter(name => name != played[2].missing)[0]
  tab.click(css(".omissions b", text: other))
  expect last_heard() == [other] and tab.is_visible("The gap that {other} leaves")
}

test "a review opens on the missing bell's gap each time, whatever was chosen before" {
  tab = practicing([entry("F4 G4 E♭5 C6")])
  missing = listen().missing()
  answer(tab, "F4")
  tab.click("Ring C6")
  tab.click("See how you did")
  tab.click("Review chord 1")
  expect tab.is_visible("The gap that {missing} leaves")
  tab.click(css(".omissions b", text: "C6"))
  expect tab.is_visible("The gap that C6 leaves")

  if each(false, true) { tab.press("escape") } else { tab.click("Close") }
  tab.click("Review chord 1")
  expect tab.is_visible("The gap that {missing} leaves")
}

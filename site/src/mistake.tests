import test_tabs { BrowserTab, css, wait }
import ./listener { answer, entry, listen, missing_g4, play, play_each, practicing, started }
import ./speaker { FakeSpeaker, Speaker, heard, names }
import ./synth { render }

with test_tabs, Speaker = FakeSpeaker {}

const button = "Your guess, then the gap"

fn sounding(tab: BrowserTab) -> List<Text> { tab.texts(css(".mistake [aria-current=true]")) }

// Presses the button, and returns the names in each chord that it plays.
fn play_mistake(tab: BrowserTab, guess: Str, missing: Str) -> List<Text> {
  before = heard().size
  expect sounding(tab) == []
  tab.click(button)
  expect sounding(tab) == ["Your guess: no {guess}"] and heard().size == before + 1
  wait(2200ms)
  expect sounding(tab) == ["The gap: no {missing}"]
  wait(10s)
  expect sounding(tab) == []

  strikes = heard()[before..].list()
  expect strikes[0].softening == strikes[1].softening
  expect strikes.all(strike => render(strike).all(sample => sample.abs() < 0.9))
  strikes.map(strike => names(strike).join(" "))
}

test "it plays the chord without the guess and then without the missing bell, in a review too" {
  set_time_limit(120s)
  tab = missing_g4()
  answer(tab, "C6")
  expect play_mistake(tab, "C6", "G4") == ["F4 G4 E♭5", "F4 E♭5 C6"]

  // It's the answer that counts, and not the bell that was rung last.
  tab.click("Ring F4")
  expect play_mistake(tab, "C6", "G4") == ["F4 G4 E♭5", "F4 E♭5 C6"]

  tab.click("See how you did")
  tab.click("Review chord 1")
  expect play_mistake(tab, "C6", "G4") == ["F4 G4 E♭5", "F4 E♭5 C6"]

  tab.click(button)
  before = heard().size
  tab.click("Close")
  wait(5s)
  expect heard().size == before
}

test "it's offered only after a wrong answer, and only in a wrong answer's review" {
  set_time_limit(120s)
  tab = started()
  chords = listen()
  tab.click("Ring {chords.second[0]}")
  expect not tab.is_visible(button)
  answer(tab, chords.second[0])
  expect tab.is_visible(button)

  tab.click("Next chord")
  expect not tab.is_visible(button)
  _ = play_each(tab, [true; 7])
  expect not tab.is_visible(button)

  tab.click("See how you did")
  tab.click("Review chord 2")
  expect not tab.is_visible(button)
  tab.click("Close")
  tab.click("Review chord 1")
  expect play_mistake(tab, chords.second[0], chords.missing())[1] == chords.second.join(" ")
}

test "it's cut off when the next round starts" {
  tab = if each(true, false) {
    started(level: "shaded")
  } else {
    practicing([entry("F4 G4 E♭5 C6"), entry("C4 G4 E6")])
  }

  _ = play(tab, false)
  tab.click(button)
  wait(each(0s, 2s, 3s))
  before = heard().size
  tab.click("Next chord")
  wait(10s)
  expect heard()[before..].map(strike => strike.bells.size) == [3, 2]
}

test "it fits a small phone, as does the rest of a practice" {
  set_time_limit(120s)
  tab = practicing([entry("F4 G4 E♭5 C6")])
  tab.resize(320, 640)
  _ = play(tab, false)
  expect not tab.overflows_horizontally(css("html"))
  tab.click("See how you did")
  expect not tab.overflows_horizontally(css("html, .finale dl > div"))
  tab.click("Review chord 1")
  expect not tab.overflows_horizontally(css("dialog"))
}

// Bells that ring on, as the stage shows them and as the speaker is asked to play them.
import random
import test_tabs { BrowserTab, css, open_tab, wait }
import ./listener { answer, chosen_bells, entry, headline, listen, missing_g4, practicing, started }
import ./speaker { FakeSpeaker, Speaker, heard, last_heard, last_mix }

with test_tabs, Speaker = FakeSpeaker {}

fn shown(tab: BrowserTab) -> Text { tab.texts(css(".ringer:has(.ringing) .name")).join(" ") }

fn ring_each(tab: BrowserTab, names: Str, apart: Duration = 200ms) {
  for i, name in names.split(' ').list() {
    if i > 0 { wait(apart) }
    tab.click("Ring {name}")
  }
}

// Expects the stage to show each set of bells for just that long, and then none.
fn expect_shown(tab: BrowserTab, spans: [(Text, Duration)]) {
  for (names, time) in spans {
    expect shown(tab) == names
    wait(time - 1ms)
    expect shown(tab) == names
    wait(1ms)
  }

  expect shown(tab) == ""
}

test "a bell rings on under the next, which becomes the chosen one" {
  tab = open_tab("/")
  ring_each(tab, "C4 G5", apart: 500ms)
  expect last_mix() == "C4 G5" and heard().map(strike => strike.softening) == [4, 4]
  expect_shown(tab, [("C4 G5", 1400ms), ("G5", 500ms)])
  expect chosen_bells(tab) == ["G5"]
  expect tab.is_visible("The gap that G5 leaves")
}

test "a fourth bell damps the first" {
  tab = open_tab("/")
  ring_each(tab, "C4 E5 G5 B5")
  expect last_mix() == "E5 G5 B5"
  expect_shown(tab, [("E5 G5 B5", 1500ms), ("G5 B5", 200ms), ("B5", 200ms)])
}

test "a bell that's struck afresh damps no other, and has its full time again" {
  tab = open_tab("/")
  ring_each(tab, "C4 E5 G5 C4")
  expect last_mix() == "E5 G5 C4" and shown(tab) == "C4 E5 G5"
  wait(200ms)
  tab.click("Ring B5")
  expect last_mix() == "G5 C4 B5"
  expect_shown(tab, [("C4 G5 B5", 1500ms), ("C4 B5", 200ms), ("B5", 200ms)])
}

test "a bell that has ended doesn't count as one of the three" {
  tab = open_tab("/")
  tab.click("Ring C4")
  wait(1s)
  ring_each(tab, "E5 G5 B5", apart: 500ms)
  expect last_mix() == "E5 G5 B5"
  expect_shown(tab, [("E5 G5 B5", 900ms), ("G5 B5", 500ms), ("B5", 500ms)])
}

test "bells ring on from their keys, and under the missing bell when it comes in" {
  tab = missing_g4()
  tab.press("2")
  wait(500ms)
  tab.press("3")
  expect last_mix() == "G4 E♭5" and shown(tab) == "G4 E♭5"
  expect tab.texts(css("#go-on")) == ["E♭5 was missing"]

  wait(500ms)
  tab.press("enter")
  expect headline(tab) == "It was G4, not E♭5." and last_mix() == "E♭5 G4"
  expect_shown(tab, [("G4 E♭5", 1400ms), ("G4", 500ms)])
}

test "bells ring on from a review's ranking, until it's closed" {
  tab = missing_g4()
  answer(tab, "E♭5")
  tab.click("See how you did")
  tab.click("Review chord 1")
  dampings = Speaker.damp.calls.size
  tab.click(css(".omissions b", text: "F4"))
  wait(300ms)
  tab.click(css(".omissions b", text: "C6"))
  wait(300ms)
  expect last_mix() == "F4 C6" and Speaker.damp.calls.size == dampings

  if each(false, true) { tab.press("escape") } else { tab.click("Close") }
  expect Speaker.damp.calls.size == dampings + 1
  tab.click("Review chord 1")
  tab.click(css(".omissions b", text: "G4"))
  expect last_mix() == "G4"
}

test "leaving silences the bells, and the first screen shows none of them as ringing" {
  tab = practicing([entry("C4 G4 E6")])
  _ = listen()
  ring_each(tab, "C4 G4 E6")
  dampings = Speaker.damp.calls.size
  tab.click("Start over")
  expect Speaker.damp.calls.size == dampings + 1 and shown(tab) == ""
}

test "a chord damps every bell, and a bell cuts off a chord" {
  (button, chord, is_answered) = each(
    ("Hear both", "F4 G4 E♭5 C6", false),
    ("First chord", "F4 G4 E♭5 C6", false),
    ("Second chord", "F4 E♭5 C6", false),
    ("Second chord", "F4 E♭5 C6", true),
    ("With and without G4", "F4 G4 E♭5 C6", true),
    ("Your guess, then the gap", "F4 G4 C6", true),
  )
  tab = missing_g4()
  if is_answered { answer(tab, "E♭5") }
  ring_each(tab, "F4 E♭5 G4")
  tab.click(button)
  expect last_mix() == chord

  wait(200ms)
  tab.click("Ring G4")
  expect_shown(tab, [("G4", 1900ms)])
  wait(5s)
  expect last_mix() == "G4"
}

test "no bell rings on into a new round, from the first screen or from the round before" {
  tab = open_tab("/")
  ring_each(tab, "C4 E5 G5")
  tab.click("Start the rehearsal")
  expect last_mix() == shown(tab) and last_heard().size == 3
  answer(tab, listen().second[0])
  expect tab.count(css(".ringing")) == 2
  tab.click("Next chord")
  expect last_mix() == shown(tab) and last_heard().size == 3
}

fn progress_and_storage(tab: BrowserTab) -> (List<Text>, Text?, Text?) {
  (tab.texts(css(".progress")), tab.stored(:local, "notebook"), tab.stored(:local, "best"))
}

test "ringing bells changes neither the score, the list nor the record" {
  tab = started()
  answer(tab, listen().missing())
  tab.click("Next chord")
  chords = listen()
  if each(false, true) { answer(tab, chords.second[0]) }

  before = progress_and_storage(tab)
  ring_each(tab, chords.first.join(" "))
  for key in ["4", "3", "2", "1"] { tab.press(key) }
  expect tab.count(css(".ringing")) == 3
  wait(5s)
  expect progress_and_storage(tab) == before
}

// Times are in fifths of a bell's ring, so that a strike often comes just as a bell ends.
test "a long run of bells, fast or slow, rings as a plain model says" {
  set_time_limit(120s)
  longest_pause = each(1, 3, 6)
  var rng = random.new(longest_pause)
  tab = open_tab("/")
  names = tab.texts(css(".ringer .name"))
  var now = 0, sounding = List<(Text, Int)>()
  for _ in 0..150 {
    (place, pause) = (rng.below(names.size), rng.below(longest_pause + 1))
    tab.click("Ring {names[place]}")
    sounding.retain(((name, _)) => name != names[place])
    sounding.push((names[place], now))
    if sounding.size > 3 { _ = sounding.remove(0) }
    expect last_mix() == sounding.map(((name, _)) => name).join(" ")

    wait(380ms * pause)
    now += pause
    sounding.retain(((_, struck)) => now - struck < 5)
    expect shown(tab) == names.filter(name => sounding.any(it => it.0 == name)).join(" ")
  }
}

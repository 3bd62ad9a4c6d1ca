import test_tabs { css, wait }
import ./listener { answer, caption, entry, headline, listen, play, practicing, started }
import ./speaker { FakeSpeaker, Speaker, heard, last_heard }

with test_tabs, Speaker = FakeSpeaker {}

test "a round plays the bells on the stage, and then all of them but one" {
  tab = started()
  expect headline(tab) == "The full chord" and heard().size == 1
  wait(2s)
  expect heard().size == 1
  wait(200ms)
  expect headline(tab) == "And again, in the dark" and heard().size == 2

  chords = listen()
  expect headline(tab) == "Which bell was missing?"
  expect chords.first == tab.texts(css(".ringer .name"))
  expect chords.second == chords.first.filter(name => name != chords.missing())
}

test "every bell swings in the first chord, and nothing shows which is silent in the second" {
  tab = started()
  expect tab.count(css(".ringing")) == 3 and tab.count(css(".unlit")) == 0
  wait(2500ms)
  expect tab.count(css(".ringing")) == 0 and tab.count(css(".unlit")) == 1
  expect tab.count(css(".wilfred")) == 0 and tab.count(css(".ringer[aria-pressed=true]")) == 0
}

test "nothing cuts the first hearing short" {
  tab = started()
  for target in [css(".ringer:first-child"), "Hear both", "Second chord", "Listen…"] {
    expect tab.is_disabled(target)
    tab.fire_event(target, "click")
  }

  _ = listen()
  expect heard().map(strike => strike.bells.size) == [3, 2]
  expect tab.is_disabled("Ring a bell to choose it")
}

test "the right answer finds Wilfred, and leads to a larger chord" {
  tab = started()
  missing = listen().missing()
  answer(tab, missing)
  expect headline(tab).starts_with("Yes, it was {missing}.")
  expect tab.texts(css(".ringer:has(.wilfred) .name")) == [missing]

  tab.click("Next chord")
  expect tab.count(css(".wilfred")) == 0
  expect listen().first.size == 4
  expect tab.is_disabled("Ring a bell to choose it")
}

test "the answer is the last bell that was rung, and a wrong one is put right" {
  tab = started()
  chords = listen()
  tab.click("Ring {chords.missing()}")
  answer(tab, chords.second[0])
  expect headline(tab) == "It was {chords.missing()}, not {chords.second[0]}."
  expect last_heard() == [chords.missing()]

  // Ringing the right bell afterward changes nothing.
  tab.click("Ring {chords.missing()}")
  expect headline(tab) == "It was {chords.missing()}, not {chords.second[0]}."
}

test "each round has a new chord, even where the level stays the same" {
  (level, is_right) = each(("open", false), ("buried", true))
  tab = started(level: level)
  var played = Set<List<Text>>()
  for number in 1..=8 {
    if number > 1 { tab.click("Next chord") }
    chords = listen()
    played.add(chords.first)
    answer(tab, if is_right { chords.missing() } else { chords.second[0] })
  }

  expect played.size == 8
}

test "a double click on the answer doesn't skip past it" {
  tab = started()
  missing = listen().missing()
  tab.click("Ring {missing}")
  tab.double_click("{missing} was missing")
  expect headline(tab).starts_with("Yes")
}

test "each replay has the same bells, and either chord may be the louder" {
  tab = started()
  chords = listen()
  var differences = Set<Int>()
  for _ in 0..20 {
    tab.click("Hear both")
    expect listen() == chords
    strikes = heard().reversed()
    differences.add(strikes[0].softening - strikes[1].softening)
  }

  expect differences.any(it => it > 2) and differences.any(it => it < -2)
  tab.click("First chord")
  expect last_heard() == chords.first
  tab.click("Second chord")
  expect last_heard() == chords.second and tab.count(css(".ringing")) == 0
}

test "ringing a bell ends a replay, so the second chord doesn't come in over it" {
  tab = started()
  chords = listen()
  tab.click("Hear both")
  wait(1s)
  tab.click("Ring {chords.first[1]}")
  wait(5s)
  expect last_heard() == [chords.first[1]]
}

test "Wilfred has an excuse for each round, whether the answer is right or wrong" {
  is_right = each(true, false)
  tab = started()
  var excuses = List<Text>()
  for number in 1..=8 {
    if number > 1 { tab.click("Next chord") }
    _ = play(tab, is_right)
    excuses.push(caption(tab))
  }

  expect excuses[0] == "Wilfred was only resting his eyes."
  expect excuses[1] == "Wilfred thought that there was a repeat."
  expect excuses[7] == "Wilfred promises to be there on the night."
}

test "the main button rests for a moment after the answer" {
  tab = practicing([entry("F4 G4 E♭5 C6")])
  _ = listen()
  tab.click("Ring F4")
  tab.click("F4 was missing")
  wait(400ms)
  expect tab.is_disabled("See how you did")
  tab.fire_event("See how you did", "click")
  wait(350ms)
  expect not tab.is_visible("That's the end of the practice.")
  tab.click("See how you did")
  expect tab.is_visible("That's the end of the practice.")
}

import test_tabs { css, open_tab, role, wait }
import ./listener { headline, listen, started }
import ./speaker { FakeSpeaker, Speaker, heard, last_heard }

with test_tabs, Speaker = FakeSpeaker {}

test "a round can be played from the keyboard alone" {
  tab = open_tab("/")
  tab.press("enter")
  chords = listen()
  for i, name in chords.first {
    tab.press("{i + 1}")
    expect last_heard() == [name]
  }

  tab.press("f")
  expect last_heard() == chords.first
  tab.press("s")
  expect last_heard() == chords.second
  tab.press("b")
  expect listen() == chords

  place = chords.first.find(chords.missing()) else panic("it was in the first chord")
  tab.press("{place + 1}")
  tab.press("enter")
  expect headline(tab).starts_with("Yes")
  wait(1s)
  tab.press("enter")
  expect tab.is_visible("Chord 2 of 8")
}

test "keys do nothing during the first hearing, or for a bell that isn't there" {
  tab = started()
  tab.press("1")
  tab.press("s")
  _ = listen()
  tab.press("4")
  tab.press("enter")
  expect heard().size == 2 and headline(tab) == "Which bell was missing?"
}

test "Enter gives the answer after a click elsewhere, and holding it goes no further" {
  tab = started()
  _ = listen()
  tab.click("Second chord")
  tab.press("2")
  tab.key_down("enter")
  wait(1s)
  tab.key_repeat("enter")
  expect tab.is_visible("Chord 1 of 8") and tab.count(css(".wilfred")) == 1
}

test "the help has the keys, which rest while it's open" {
  tab = started()
  _ = listen()
  tab.click("How it works")
  expect tab.has_text(role(:dialog), "Hear the second chord")
  tab.press("1")
  expect heard().size == 2
  tab.press("escape")
  expect tab.count(role(:dialog)) == 0
}

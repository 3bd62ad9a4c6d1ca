import test_tabs { css, open_tab }
import ./listener { chosen_bells, headline, listen }
import ./speaker { FakeSpeaker, Speaker, last_heard }

with test_tabs, Speaker = FakeSpeaker {}

test "README.md's example goes as it's shown" {
  tab = open_tab("/")
  expect tab.texts(css(".ringer .name")).join(" ") == "C4 E5 G5 B5 D6"
  expect chosen_bells(tab) == ["G5"] and tab.is_visible("The others cover 71% of G5.")

  tab.click("With and without G5")
  sample = listen()
  expect sample.first.size == 5 and sample.second == ["C4", "E5", "B5", "D6"]

  tab.click("Ring D6")
  expect last_heard() == ["D6"] and tab.is_visible("The others cover 37% of D6.")

  tab.click("Start the rehearsal")
  chords = listen()
  expect chords.first.size == 3 and chords.second.size == 2
  expect headline(tab) == "Which bell was missing?"

  tab.press("1")
  expect last_heard() == [chords.first[0]]
  tab.press("enter")
  expect headline(tab).contains("was {chords.missing()}") and tab.is_visible("Next chord")
}

test "the first level is kept until a reload, and the chosen bell only until the screen is left" {
  tab = open_tab("/")
  tab.click("Ring C4")
  expect chosen_bells(tab) == ["C4"]
  tab.type("First level", "Level 4: Well hidden, 6 bells")
  tab.click("Start the rehearsal")
  expect chosen_bells(tab) == []
  if each(false, true) { tab.click("Ring {listen().first[0]}") }

  tab.click("Start over")
  expect tab.value("First level") == "hidden" and chosen_bells(tab) == ["G5"]
  expect tab.texts(css("option[value=hidden]")) == ["Level 4: Well hidden, 6 bells"]
  tab.reload()
  expect tab.value("First level") == "open"
}

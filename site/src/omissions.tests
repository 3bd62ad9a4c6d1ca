import test_tabs { css, open_tab }
import ./listener { answer, headline, listen, started }
import ./speaker { FakeSpeaker, Speaker, last_heard }

with test_tabs, Speaker = FakeSpeaker {}

test "the sample's bells are ranked by how much of each is covered" {
  tab = open_tab("/")
  expect tab.texts(css(".omissions b")) == ["G5", "C4", "E5", "B5", "D6"]
  expect tab.texts(css(".omissions .number")) == ["71%", "48%", "40%", "40%", "37%"]
  expect tab.attribute(css(".omissions li:nth-child(2) .bar"), "style")?.contains("48%") == true

  tab.click("C4, 48% covered")
  expect last_heard() == ["C4"] and tab.is_visible("The gap that C4 leaves")
}

test "the ranking comes after the answer, and marks the missing bell and a wrong guess" {
  tab = started(level: "hidden")
  chords = listen()
  expect chords.first.size == 6 and tab.count(css(".omissions")) == 0

  answer(tab, chords.second[1])
  expect tab.texts(css(".omissions b")).sorted() == chords.first.sorted()
  expect tab.texts(css(".omissions li", showing: "missing"))[0].starts_with(chords.missing())
  expect tab.texts(css(".omissions li", showing: "your guess"))[0].starts_with(chords.second[1])
  expect tab.count(css(".omissions small", text: "outer")) == 2
}

test "a found bell scores its overlap, which is in the band that the ladder showed" {
  tab = started(level: "tucked")
  missing = listen().missing()
  expect tab.texts(css(".ladder [aria-current=true]")) == ["3 Tucked in 5 bells 40–54%"]

  answer(tab, missing)
  shown = tab.texts(css(".omissions [aria-pressed=true] .number"))[0]
  overlap = shown.replace("%", "").to_int() else panic("{shown} is no percentage")
  expect 40 <= overlap <= 54
  expect headline(tab) == "Yes, it was {missing}. {overlap} points!"

  tab.click("Next chord")
  expect tab.texts(css(".ladder [aria-current=true]")) == ["4 Well hidden 6 bells 55–64%"]
}

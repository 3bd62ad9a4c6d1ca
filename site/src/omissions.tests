import test_tabs { BoundingBox, BrowserTab, css, open_blank_tab, open_tab, wait }
import ./listener {
  answer, chosen_overlap, entry, headline, listen, phone, play_each, practicing, started,
}
import ./speaker { FakeSpeaker, Speaker, heard, last_heard, names }

with test_tabs, Speaker = FakeSpeaker {}

test "the sample's bells are ranked by how much of each is covered" {
  tab = open_tab("/")
  expect tab.texts(css(".omissions b")) == ["G5", "C4", "E5", "B5", "D6"]
  expect tab.texts(css(".omissions .number")) == ["71%", "48%", "40%", "40%", "37%"]
  expect tab.attribute(css(".omissions li:nth-child(2) .bar"), "style")?.contains("48%") == true

  tab.click("C4, 48% covered")
  expect last_heard() == ["C4"] and tab.is_visible("The gap that C4 leaves")
}

test "the ranking comes after the answer, and marks the missing bell and a wrong guess" {
  tab = started(level: "hidden")
  chords = listen()
  expect chords.first.size == 6 and tab.count(css(".omissions")) == 0

  answer(tab, chords.second[1])
  expect tab.texts(css(".omissions b")).sorted() == chords.first.sorted()
  expect tab.texts(css(".omissions li", showing: "missing"))[0].starts_with(chords.missing())
  expect tab.texts(css(".omissions li", showing: "your guess"))[0].starts_with(chords.second[1])
  expect tab.count(css(".omissions small", text: "outer")) == 2
}

test "an outer bell that was guessed is marked as the guess" {
  tab = practicing([entry("F4 G4 E♭5 C6")])
  missing = listen().missing()
  answer(tab, "F4")
  fourth = if missing == "G4" { "E♭5" } else { "G4" }
  for (name, mark) in [("F4", "your guess"), ("C6", "outer"), (missing, "missing"), (fourth, "")] {
    expect tab.texts(css(".omissions [aria-label^='{name},'] small")).join("") == mark
  }
}

test "a found bell scores its overlap, which is in the band that the ladder showed" {
  tab = started(level: "tucked")
  missing = listen().missing()
  expect tab.texts(css(".ladder [aria-current=true]")) == ["3 Tucked in 5 bells 40–54%"]

  answer(tab, missing)
  overlap = chosen_overlap(tab)
  expect 40 <= overlap <= 54
  expect headline(tab) == "Yes, it was {missing}. {overlap} points!"

  tab.click("Next chord")
  expect tab.texts(css(".ladder [aria-current=true]")) == ["4 Well hidden 6 bells 55–64%"]
}

fn rows(tab: BrowserTab) -> List<BoundingBox> { tab.bounding_boxes(css(".omissions button")) }

test "the ranking stays under a finger, so that a second tap rings the same bell" {
  tab = phone(360, 640)
  list = tab.bounding_box(css(".omissions"))
  tab.scroll_by(css("h1"), 0.0, list.y + list.height - 630.0)
  before = rows(tab)
  expect before[0].y > 0.0 and before[4].y + before[4].height < 640.0

  spot = before[1].y + 0.5 * before[1].height + 3.0
  for _ in 0..3 {
    tab.finger_down(css(".omissions"), 100.0, spot - tab.bounding_box(css(".omissions")).y)
    tab.finger_up()
    wait(700ms)
  }

  expect heard().flat_map(names) == ["C4", "C4", "C4"] and rows(tab) == before
  for name in ["E5", "G5", "B5", "D6"] {
    tab.tap(css(".omissions b", text: name))
    expect last_heard() == [name] and rows(tab) == before
  }
}

type Screen = first_screen | answered_round | review

test "choosing a bell moves no row and cuts off no words, on any screen and at any width" {
  set_time_limit(120s)
  (screen, level) = each(
    (Screen.first_screen, "open"),
    (Screen.answered_round, "open"),
    (Screen.answered_round, "buried"),
    (Screen.review, "shaded"),
    (Screen.review, "buried"),
  )
  tab = phone(320, 640)
  if screen != :first_screen {
    tab.type("First level", level)
    tab.click("Start the rehearsal")
    _ = play_each(tab, List.filled(if screen == :review { 8 } else { 1 }, false))
  }

  if screen == :review {
    tab.click("See how you did")
    tab.click("Review chord 1")
  }

  for width in [320, 340, 360, 375, 390, 412, 430, 480, 540, 640, 768, 861, 900, 1024, 1280] {
    tab.resize(width, 640)

    // A tap scrolls to its target, so this brings the whole list into sight.
    for end in ["first", "last"] { tab.tap(css(".omissions li:{end}-child button")) }
    before = rows(tab)
    for name in tab.texts(css(".omissions b")) {
      tab.tap(css(".omissions b", text: name))
      expect tab.is_visible("The gap that {name} leaves") and tab.count(css(".story")) == 1
      expect (width, rows(tab)) == (width, before)
      expect not tab.overflows_horizontally(css("html, dialog, .panel, .panel > header, .story"))
      story = tab.bounding_box(css(".story"))
      panel = tab.bounding_box(css(".panel:has(.story)"))
      expect story.y + story.height <= panel.y + panel.height
    }
  }
}

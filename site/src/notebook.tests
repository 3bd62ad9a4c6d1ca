import json
import test_tabs { BrowserTab, css, open_tab }
import ./listener {
  answer, chords_of, entry, leave, listed, listen, play, play_each, started, store, tallies,
  untried,
}
import ./speaker { FakeSpeaker, Speaker }

with test_tabs, Speaker = FakeSpeaker {}

test "each answer is saved as it's given, though the rehearsal is abandoned" {
  tab = open_tab("/")
  expect tallies(tab) == [untried; 5]
  tab.click("Start the rehearsal")
  chords = chords_of(play_each(tab, [true, true, false, false]))
  expect listed(tab) == chords[2..]

  if each(true, false) { leave(tab) }
  tab.reload()
  expect tallies(tab) == ["1 of 1", "1 of 2", "0 of 1", untried, untried]
  expect tab.attribute(css(".tallies > :nth-child(2) .bar"), "style")?.contains("50%") == true
  expect tab.stored(:local, "best") is none
}

test "answers from two tabs all count, and the oldest of 20 makes way" {
  one = open_tab("/")
  store(one, [], marks: json.encode([[true][..] + [false; 19]]))
  other = open_tab("/")
  expect tallies(one)[0] == "1 of 20" and tallies(other)[0] == "1 of 20"

  // Both are in a round at once, and the one that began later answers first.
  one.click("Start the rehearsal")
  first = listen()
  other.click("Start the rehearsal")
  second = listen()
  expect first.first != second.first
  answer(other, second.second[0])
  answer(one, first.second[0])

  one.reload()
  expect tallies(one)[0] == "0 of 20"
  expect listed(one) == [second.first.join(" "), first.first.join(" ")]
}

test "another tab's answer counts even if this one hasn't heard of it" {
  tab = started(level: "shaded")
  theirs = "\{\"missed\":[{entry("C4 G4 E6")}],\"marks\":[[false],[true]]}"
  tab.store(:local, "notebook", theirs, is_heard: false)
  chord = play(tab, false).chord
  leave(tab)
  expect listed(tab) == ["C4 G4 E6", chord] and tallies(tab)[..2] == ["0 of 1", "1 of 2"]
}

test "a damaged chord or level costs no other, and doesn't stop the next save" {
  damaged = each(
    "null",
    "[60,64,67]",
    `{"pitches":"C4"}`,
    `{"pitches":[]}`,
    `{"pitches":[88,67,60]}`,
    `{"pitches":[60,67,1e99]}`,
    `{"pitches":[62,69,90],"has_find":2}`,
    `{"pitches":[62,69,90],"pitches":0}`,
  )
  tab = open_tab("/")
  store(tab, [damaged, entry("F4 G4 E♭5 C6", has_find: true)], marks: `[[true],[7],[true,false]]`)
  if each(true, false) { tab.reload() }
  expect tallies(tab) == ["1 of 1", untried, "1 of 2", untried, untried]

  tab.click("Start the rehearsal")
  chord = play(tab, false).chord
  expect listed(tab) == ["F4 G4 E♭5 C6*", chord]
}

test "saved text of the wrong shape counts as a new browser's" {
  tab = open_tab("/")
  tab.store(:local, "notebook", each("nonsense", "", "[]", `{"missed":5,"marks":{}}`))
  if each(true, false) { tab.reload() }
  expect tallies(tab) == [untried; 5]
  tab.click("Start the rehearsal")
  chord = play(tab, false).chord
  expect listed(tab) == [chord]
}

test "if saving is refused the record goes on, and the next save that works has it all" {
  tab = started()
  tab.set_storage_full(true)
  chords = chords_of(play_each(tab, [false, false]))
  leave(tab)
  expect tallies(tab)[0] == "0 of 2" and listed(tab) == []

  tab.set_storage_full(false)
  tab.click("Start the rehearsal")
  _ = play(tab, true)
  tab.reload()
  expect tallies(tab)[0] == "1 of 3" and listed(tab) == chords
}

test "forgetting asks first, and then leaves only the best score, in every tab" {
  set_time_limit(120s)
  tab = open_tab("/")
  tab.store(:local, "best", `{"score":120}`)
  tab.reload()
  as_new = tab.screen()
  store(tab, [entry("C4 G4 E6"), each("null", entry("F4 G4 E♭5 C6"))], marks: "[[true]]")
  other = open_tab("/")
  (shown, kept) = (tab.screen(), tab.stored(:local, "notebook"))
  expect shown != as_new

  tab.click("Forget my record")
  if each(true, false) { tab.click("Keep it") } else { tab.press("escape") }
  expect tab.screen() == shown and tab.stored(:local, "notebook") == kept

  tab.click("Forget my record")
  tab.click("Forget")
  expect tab.screen() == as_new and other.screen() == as_new
  tab.reload()
  expect tab.screen() == as_new and tab.is_visible("Best score: 120")
  expect listed(tab) == [] and tab.stored_keys(:local) == ["best", "notebook"]
}

test "forgetting leaves no copy of a list that was damaged" {
  tab = started()
  tab.store(:local, "notebook", each("nonsense", `{"missed":[{"pitches":[60,67,88],"x":1},7]}`))
  _ = play(tab, false)
  leave(tab)
  tab.click("Forget my record")
  tab.click("Forget")
  expect tab.stored_keys(:local) == ["notebook"]
}

test "a full record fits a small phone" {
  tab = open_tab("/")
  store(tab, [], marks: json.encode([[true; 20], [false; 20]]))
  tab.resize(each(320, 761), 640)
  expect not tab.overflows_horizontally(css("html, .tallies, .tallies dt, .tallies dd"))
}

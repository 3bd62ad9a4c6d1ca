// A practice, as the page plays it.
import json
import test_tabs { BrowserTab, css, open_tab }
import ./listener {
  answer, caption, chords_of, entry, headline, leave, listed, listen, play, play_each, practicing,
  started, store, tallies, untried,
}
import ./misses { some_rounds }
import ./speaker { FakeSpeaker, Speaker }

with test_tabs, Speaker = FakeSpeaker {}

const three = "C4 G4 E6"
const four = "F4 G4 E♭5 C6"

fn offer(tab: BrowserTab) -> List<Text> { tab.texts(css("button", showing: "Practice missed")) }

fn practice(tab: BrowserTab, count: Int) { tab.click("Practice missed chords ({count})") }

fn figures(tab: BrowserTab) -> List<Text> {
  tab.click("See how you did")
  tab.texts(css(".finale dd"))
}

test "a rehearsal's misses are practiced until they're cleared, and the record stays as it was" {
  set_time_limit(120s)
  tab = open_tab("/")
  expect offer(tab) == []
  tab.click("Start the rehearsal")
  missed = chords_of(play_each(tab, [true, true, false, false]))[2..].list()
  leave(tab)
  tab.reload()
  expect missed.map(chord => chord.split(' ').list().size) == [5, 4]

  practice(tab, 2)
  expect chords_of(play_each(tab, [true, false])) == missed
  expect figures(tab) == ["1 of 2", "0", "2"]
  practice(tab, 2)
  expect chords_of(play_each(tab, [true, true])) == missed
  expect figures(tab) == ["2 of 2", "1", "1"] and listed(tab) == ["{missed[1]}*"]
  practice(tab, 1)
  expect play(tab, true).chord == missed[1]
  expect figures(tab) == ["1 of 1", "1", "0"] and offer(tab) == []

  tab.click("Back to the start")
  expect tallies(tab) == ["1 of 1", "1 of 2", "0 of 1", untried, untried]
  expect offer(tab) == [] and tab.stored(:local, "best") is none
}

test "of ten chords, two practices clear six, and eight finds make no best score" {
  set_time_limit(120s)
  chords = some_rounds(10).map(round => round.chord.bells.map(bell => bell.name()).join(" "))
  tab = practicing(chords.map(chord => entry(chord)))
  expect chords_of(play_each(tab, [true; 8])) == chords[..8]
  expect figures(tab) == ["8 of 8", "0", "10"]
  practice(tab, 10)
  expect chords_of(play_each(tab, [true; 8])) == chords[8..] + chords[..6]
  expect figures(tab) == ["8 of 8", "6", "4"]
  expect listed(tab) == chords[6..].map(chord => "{chord}*") and tab.stored(:local, "best") is none
}

test "each answer says what became of its chord, and saves that at once" {
  (has_find, is_right, words, after) = each(
    (false, true, "One more find will clear it.", "{three}, {four}*"),
    (true, true, "is cleared from your list.", "{three}"),
    (true, false, "needs two finds running.", "{three}, {four}"),
  )
  tab = practicing([entry(four, has_find: has_find), entry(three)])
  _ = play(tab, is_right)
  expect caption(tab).ends_with(words) and listed(tab).join(", ") == after
}

test "a practice keeps its chords when another tab clears one, and then only a miss counts" {
  tab = practicing([entry(three, has_find: true), entry(four)])
  _ = listen()
  other = open_tab("/")
  practice(other, 2)
  _ = play(other, true)
  expect listed(other) == [four]

  tab.click("Hear both")
  if each(true, false) {
    expect play(tab, true).chord == three and listed(tab) == [four]
    expect caption(tab) == "This chord was no longer on your list, so nothing has changed."
    tab.click("Next chord")
    expect play(tab, true).chord == four and figures(tab) == ["2 of 2", "0", "1"]
  } else {
    expect play(tab, false).chord == three and listed(tab) == [four, three]
  }
}

test "a practice round is at its chord's level, has the keys, and shows no points" {
  tab = practicing([entry(four), entry(three)])
  chords = listen()
  expect tab.texts(css(".ladder [aria-current=true]")) == ["2 Shaded 4 bells 25–39%"]
  expect tab.texts(css(".progress > :is(span, b)")) == ["Chord 1 of 2", "Practice"]
  expect tab.count(css(".progress li")) == 2 and not tab.screen().contains("go up")
  tab.press("b")
  expect listen() == chords
  tab.press(if chords.missing() == "G4" { "2" } else { "3" })
  tab.press("enter")
  expect headline(tab) == "Yes, it was {chords.missing()}."

  _ = listen()
  tab.click("Next chord")
  second = listen()
  answer(tab, "C4")
  tab.click("See how you did")
  expect not tab.screen().lower_ascii().contains("point")
  overlap = if second.missing() == "G4" { 24 } else { 11 }
  expect tab.texts(css("tbody tr"))[1] == "2 In the open {second.missing()} C4 {overlap}% Review"
  tab.click("Review chord 2")
  expect tab.is_visible("The gap that {second.missing()} leaves")
}

test "the missing bell is drawn afresh, in a practice's first round and in a later one" {
  set_time_limit(120s)
  tab = practicing([entry(four), entry(three)])
  var first = Set<Text>(), second = Set<Text>()
  for _ in 0..12 {
    first.add(listen().missing())
    answer(tab, "F4")
    tab.click("Next chord")
    second.add(listen().missing())
    answer(tab, "C4")
    tab.click("See how you did")
    practice(tab, 2)
  }

  expect first.keys().sorted() == ["E♭5", "G4"] and second.keys().sorted() == ["E6", "G4"]
}

test "a rehearsal's results offer a practice, and a rehearsal after one has its points again" {
  set_time_limit(120s)
  tab = started()
  chords = chords_of(play_each(tab, [false; 8]))
  tab.click("See how you did")
  practice(tab, 8)
  expect tab.count(css("dialog")) == 0 and play(tab, true).chord == chords[0]

  leave(tab)
  tab.click("Start the rehearsal")
  _ = play(tab, true)
  expect headline(tab).ends_with("!") and caption(tab).starts_with("Wilfred")
}

test "an edited list offers just its fair chords, once each" {
  tab = open_tab("/")
  tab.store(:local, "best", `{"score":120}`)
  no_such_bell = `{"pitches":[60,67,100]}`
  entries = [entry("C4 E4 C5"), entry(three), entry("C4 E4 G5"), no_such_bell, entry(three)]
  store(tab, entries, marks: json.encode([[true, false]]))
  if each(true, false) { tab.reload() }
  expect tab.is_visible("Best score: 120") and tallies(tab)[0] == "1 of 2"

  practice(tab, 1)
  chords = listen()
  expect chords.first.join(" ") == three and ["G4", "E6"].has(chords.missing())
  answer(tab, chords.missing())
  expect tab.texts(css(".omissions .number")) == ["30%", "24%", "11%"]
  expect listed(tab) == ["{three}*"]
}

test "if saving is refused, a miss can still be practiced and cleared" {
  tab = started()
  tab.set_storage_full(true)
  chord = play(tab, false).chord
  leave(tab)
  for cleared in [0, 1] {
    practice(tab, 1)
    expect play(tab, true).chord == chord
      and figures(tab) == ["1 of 1", "{cleared}", "{1 - cleared}"]
  }

  tab.click("Back to the start")
  expect tallies(tab)[0] == "0 of 1"
  tab.click("Forget my record")
  tab.click("Forget")
  expect tallies(tab) == [untried; 5]
}

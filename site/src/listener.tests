// The helpers that page tests share. They play as a listener with a perfect ear, who knows only
// what the page has shown and the speaker has played.
import json
import test_tabs { BrowserTab, css, open_blank_tab, open_tab, wait }
import ./bell { Bell, bells }
import ./speaker { heard, names }

// Opening the page.

pub fn phone(width: Int, height: Int) -> BrowserTab {
  tab = open_blank_tab()
  tab.add_touch_screen()
  tab.resize(width, height)
  tab.visit("/")
  tab
}

pub fn started(level: Str = "open") -> BrowserTab {
  tab = open_tab("/")
  tab.type("First level", level)
  tab.click("Start the rehearsal")
  tab
}

// Opens the page with these chords listed, and starts a practice.
pub fn practicing(entries: [Text]) -> BrowserTab {
  tab = open_tab("/")
  store(tab, entries)
  tab.click("Practice missed chords ({entries.size})")
  tab
}

// A practice of F4 G4 E♭5 C6, whose two chords have just ended.
pub fn missing_g4() -> BrowserTab {
  tab = practicing([entry("F4 G4 E♭5 C6")])
  while listen().missing() != "G4" {
    tab.click("Start over")
    tab.click("Practice missed chords (1)")
  }

  tab
}

// Playing.

// The names of the bells in a round's two chords.
pub data Heard { first: List<Text>, second: List<Text> }

pub fn Heard.missing(self) -> Text {
  @first.first_where(name => not @second.has(name)) else panic("no bell was missing")
}

// Waits for both chords to end.
pub fn listen() -> Heard {
  wait(4100ms)
  strikes = heard()
  Heard { first: names(strikes[strikes.size - 2]), second: names(strikes[strikes.size - 1]) }
}

pub fn answer(tab: BrowserTab, name: Str) {
  tab.click("Ring {name}")
  tab.click("{name} was missing")
  wait(1s)
}

// One round as the listener saw it. Its chord is written as "C4 G4 E6".
pub data Played { chord: Text, bell_count: Int, missing: Text, guess: Text, overlap: Int }

// Answers the round that has just begun, rightly or wrongly.
pub fn play(tab: BrowserTab, is_right: Bool) -> Played {
  chords = listen()
  guess = if is_right { chords.missing() } else { chords.second[0] }
  answer(tab, guess)
  Played {
    chord: chords.first.join(" "),
    bell_count: chords.first.size,
    missing: chords.missing(),
    guess,
    overlap: chosen_overlap(tab),
  }
}

// The same for several rounds. It stops at the last one's answer.
pub fn play_each(tab: BrowserTab, rights: [Bool]) -> List<Played> {
  var played = List<Played>()
  for i, is_right in rights {
    if i > 0 { tab.click("Next chord") }
    played.push(play(tab, is_right))
  }

  played
}

pub fn chords_of(played: [Played]) -> List<Text> { played.map(round => round.chord) }

pub fn leave(tab: BrowserTab) {
  tab.click("Start over")
  tab.click("Leave")
}

// Reading the page.

pub fn headline(tab: BrowserTab) -> Text { tab.texts(css(".words h2")).join(" ") }

// The line under the headline.
pub fn caption(tab: BrowserTab) -> Text { tab.texts(css(".words p")).join(" ") }

pub fn chosen_bells(tab: BrowserTab) -> List<Text> {
  tab.texts(css(".ringer[aria-pressed=true] .name"))
}

// The figure that the ranking gives for the chosen bell.
pub fn chosen_overlap(tab: BrowserTab) -> Int {
  shown = tab.texts(css(".omissions [aria-pressed=true] .number"))[0]
  shown.replace("%", "").to_int() else panic("{shown} is no percentage")
}

pub const untried = "Not tried yet"

pub fn tallies(tab: BrowserTab) -> List<Text> { tab.texts(css(".tallies dd")) }

// The list and the record, as they're saved.

// A chord as it's saved, from names such as "C4 G4 E6".
pub fn entry(names: Str, has_find: Bool = false) -> Text {
  json.fill(`{"pitches":?,"has_find":?}`, bells(names).map(bell => bell.pitch), has_find)
}

pub fn store(tab: BrowserTab, entries: [Text], marks: Str = "[]") {
  tab.store(:local, "notebook", "\{\"missed\":[{entries.join(",")}],\"marks\":{marks}}")
}

// The names in each saved chord, with a star after one that has a find.
pub fn listed(tab: BrowserTab) -> List<Text> {
  document = json.parse(tab.stored(:local, "notebook") else return [])
  document.at("missed").items().map(item => {
    names = item.at("pitches").items().map(pitch => (Bell { pitch: pitch.int() }).name())
    names.join(" ") + (if item.at("has_find").bool() { "*" } else { "" })
  })
}

// A listener with a perfect ear, for page tests. It knows only what the speaker has played.
import test_tabs { BrowserTab, css, open_tab, wait }
import ./speaker { heard, names }

// The names of the bells in a round's two chords.
pub data Heard { first: List<Text>, second: List<Text> }

pub fn Heard.missing(self) -> Text {
  @first.first_where(name => not @second.has(name)) else panic("no bell was missing")
}

pub fn started(level: Str = "open") -> BrowserTab {
  tab = open_tab("/")
  tab.type("First level", level)
  tab.click("Start the rehearsal")
  tab
}

// Waits for both chords to end.
pub fn listen() -> Heard {
  wait(4100ms)
  strikes = heard()
  Heard { first: names(strikes[strikes.size - 2]), second: names(strikes[strikes.size - 1]) }
}

pub fn answer(tab: BrowserTab, name: Str) {
  tab.click("Ring {name}")
  tab.click("{name} was missing")
  wait(1s)
}

pub fn headline(tab: BrowserTab) -> Text { tab.texts(css(".words h2")).join(" ") }

// A bell's picture is redrawn at each strike, which mustn't cost a click on it.
import test_tabs { BrowserTab, css, wait }
import ./listener { listen }
import ./notebook { entry }
import ./session { practicing }
import ./speaker { FakeSpeaker, Speaker, heard, names }

with test_tabs, Speaker = FakeSpeaker {}

// A practice of F4 G4 E♭5 C6, after its first hearing.
fn ready() -> BrowserTab {
  tab = practicing([entry("F4 G4 E♭5 C6")])
  _ = listen()
  tab
}

// Presses the mouse on the middle of a bell's bronze.
fn hold(tab: BrowserTab, name: Str) {
  ringer = css("[aria-label='Ring {name}']")
  box = tab.bounding_box(ringer)
  tab.point_at(ringer, 0.5 * box.width, 0.28 * box.height)
  tab.pointer_down()
}

fn struck_since(count: Int) -> List<Text> {
  heard()[count..].map(strike => names(strike).join(" "))
}

test "a click rings its bell, though the second chord starts while the mouse is down" {
  (down, up) = each((2090ms, 2210ms), (1500ms, 2500ms))
  tab = ready()
  tab.click("Ring F4")
  tab.click("Hear both")
  wait(down)
  hold(tab, "E♭5")
  wait(up - down)
  expect tab.count(css(".unlit")) == 1

  before = heard().size
  tab.pointer_up()
  expect struck_since(before) == ["E♭5"] and tab.count(css(".unlit")) == 0
  expect tab.texts(css("#go-on")) == ["E♭5 was missing"]
}

test "a click rings its bell, though its key is pressed while the mouse is down" {
  tab = ready()
  hold(tab, "E♭5")
  tab.press("3")
  tab.press("1")
  tab.pointer_up()
  expect struck_since(2) == ["E♭5", "F4", "E♭5"]
  expect tab.texts(css("#go-on")) == ["E♭5 was missing"]
}

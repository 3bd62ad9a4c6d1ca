// Clicks on the bells. A bell's picture is redrawn at each strike, which mustn't cost a click on
// it.
import test_tabs { BrowserTab, css, open_tab, role, wait }
import ./listener { answer, chosen_bells, entry, listen, practicing }
import ./speaker { FakeSpeaker, Speaker, heard, names }

with test_tabs, Speaker = FakeSpeaker {}

// A practice of F4 G4 E♭5 C6, after its first hearing.
fn ready() -> BrowserTab {
  tab = practicing([entry("F4 G4 E♭5 C6")])
  _ = listen()
  tab
}

// Presses the mouse on the middle of a bell's bronze.
fn hold(tab: BrowserTab, name: Str) {
  ringer = css("[aria-label='Ring {name}']")
  box = tab.bounding_box(ringer)
  tab.point_at(ringer, 0.5 * box.width, 0.28 * box.height)
  tab.pointer_down()
}

fn struck_since(count: Int) -> List<Text> {
  heard()[count..].map(strike => names(strike).join(" "))
}

test "a click rings its bell, though the second chord starts while the mouse is down" {
  (down, up) = each((2090ms, 2210ms), (1500ms, 2500ms))
  tab = ready()
  tab.click("Ring F4")
  tab.click("Hear both")
  wait(down)
  hold(tab, "E♭5")
  wait(up - down)
  expect tab.count(css(".unlit")) == 1

  before = heard().size
  tab.pointer_up()
  expect struck_since(before) == ["E♭5"] and tab.count(css(".unlit")) == 0
  expect tab.texts(css("#go-on")) == ["E♭5 was missing"]
}

test "a click rings its bell, though its key is pressed while the mouse is down" {
  tab = ready()
  hold(tab, "E♭5")
  tab.press("3")
  tab.press("1")
  tab.pointer_up()
  expect struck_since(2) == ["E♭5", "F4", "E♭5"]
  expect tab.texts(css("#go-on")) == ["E♭5 was missing"]
}

// Each is some keys, or a pause in milliseconds. Between them they start and end every kind of
// sound.
const interludes: List<Text> = ["3", "1 2 4", "3 2000", "f", "s", "b 2000", "b 2200", "b 5000"]

fn pass(tab: BrowserTab, interlude: Str) {
  for step in interlude.split(' ') {
    if step.size > 1 and step.to_int() is some(ms) { wait(1ms * ms) } else { tab.press(step) }
  }
}

test "a click on any part of a bell rings it once and chooses it, whatever sounds meanwhile" {
  set_time_limit(120s)
  (target, is_answered) = each(
    ("[aria-label='Ring E♭5']", false),
    ("[aria-label='Ring E♭5']", true),
    (".omissions [aria-label^='E♭5']", true),
  )
  tab = ready()
  tab.resize(1280, 1000)
  if is_answered { answer(tab, "F4") }

  // On the stage, these are the corner, the mouth, the bronze, the glove and the name.
  for (across, down) in [(0.1, 0.1), (0.5, 0.16), (0.5, 0.28), (0.5, 0.55), (0.5, 0.88)] {
    for interlude in interludes {
      tab.press("3")
      box = tab.bounding_box(css(target))
      tab.point_at(css(target), across * box.width, down * box.height)
      tab.pointer_down()
      pass(tab, interlude)

      before = heard().size
      tab.pointer_up()
      expect (interlude, struck_since(before)) == (interlude, ["E♭5"])
      expect chosen_bells(tab) == ["E♭5"]
    }
  }
}

test "a click that begins in the first hearing rings its bell just if it ends after it" {
  (held, struck) = each((1000ms, 0), (4000ms, 0), (4100ms, 1))
  tab = practicing([entry("F4 G4 E♭5 C6")])
  hold(tab, "E♭5")
  wait(held)
  tab.pointer_up()
  wait(5s)
  expect struck_since(2) == List.filled(struck, "E♭5")
}

test "a double click on the help's Close doesn't ring the bell that it uncovers" {
  tab = open_tab("/")
  tab.resize(1280, 1200)
  tab.click("How it works")
  (close, ringer) = (tab.bounding_box("Close"), tab.bounding_box(css("[aria-label='Ring D6']")))
  across = close.x + 0.5 * close.width - ringer.x
  down = close.y + 0.5 * close.height - ringer.y
  expect 0.0 < across < ringer.width and 0.0 < down < ringer.height

  tab.double_click("Close")
  expect tab.count(role(:dialog)) == 0 and struck_since(0) == [] and chosen_bells(tab) == ["G5"]

  wait(1s)
  tab.point_at("Ring D6", across, down)
  tab.pointer_down()
  tab.pointer_up()
  expect struck_since(0) == ["D6"] and chosen_bells(tab) == ["D6"]
}

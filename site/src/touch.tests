// Fingers on the bells, as Chromium's imitation of a phone takes them.
import test_tabs { BrowserTab, css, wait }
import ./omissions { phone }
import ./speaker { FakeSpeaker, Speaker, heard, last_mix, names }

with test_tabs, Speaker = FakeSpeaker {}

fn struck() -> List<Text> { heard().flat_map(names) }

fn chosen(tab: BrowserTab) -> List<Text> { tab.texts(css(".ringer[aria-pressed=true] .name")) }

test "two fingers on two bells ring both, and the one that lifts last is chosen" {
  tab = phone(390, 844)
  tab.tap("Ring B5")
  wait(2s)
  tab.finger_down("Ring C4", 35.0, 50.0)
  tab.finger_down("Ring G5", 35.0, 50.0, finger: 2)
  tab.finger_up()
  tab.finger_up(finger: 2)
  expect struck() == ["B5", "C4", "G5"] and last_mix() == "C4 G5" and chosen(tab) == ["G5"]
}

test "one finger's tap strikes a bell once, and its swipe strikes nothing" {
  tab = phone(390, 844)
  tab.tap("Ring C4")
  wait(1s)
  expect struck() == ["C4"]

  top = tab.bounding_box(css("h1")).y
  tab.finger_down("Ring C4", 35.0, 50.0)
  tab.finger_move("Ring C4", 35.0, -70.0)
  tab.finger_up()
  wait(1s)
  expect tab.bounding_box(css("h1")).y < top and struck() == ["C4"]
}

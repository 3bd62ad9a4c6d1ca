// Fingers on the bells, as Chromium's imitation of a phone takes them.
import random
import test_tabs { BrowserTab, css, wait }
import ./listener { chosen_bells, entry, listen, phone, play, practicing }
import ./speaker { FakeSpeaker, Speaker, heard, last_mix, names }

with test_tabs, Speaker = FakeSpeaker {}

fn struck() -> List<Text> { heard().flat_map(names) }

test "two fingers on two bells ring both, and the one that lifts last is chosen" {
  tab = phone(390, 844)
  tab.tap("Ring B5")
  wait(2s)
  tab.finger_down("Ring C4", 35.0, 50.0)
  tab.finger_down("Ring G5", 35.0, 50.0, finger: 2)
  tab.finger_up()
  tab.finger_up(finger: 2)
  expect struck() == ["B5", "C4", "G5"] and last_mix() == "C4 G5" and chosen_bells(tab) == ["G5"]
}

test "one finger's tap strikes a bell once, and its swipe strikes nothing" {
  tab = phone(390, 844)
  tab.tap("Ring C4")
  wait(1s)
  expect struck() == ["C4"]

  top = tab.bounding_box(css("h1")).y
  tab.finger_down("Ring C4", 35.0, 50.0)
  tab.finger_move("Ring C4", 35.0, -70.0)
  tab.finger_up()
  wait(1s)
  expect tab.bounding_box(css("h1")).y < top and struck() == ["C4"]
}

// Where a finger may land, and the bell that's there, if any.
const places: List<(Text, Text?)> = [
  ("Ring C4", "C4"),
  ("Ring E5", "E5"),
  ("Ring G5", "G5"),
  ("Ring D6", "D6"),
  ("C4, 48% covered", "C4"),
  ("B5, 40% covered", "B5"),
  (css("h1"), none),
]

// Real fingers tremble. With three of them, or two that take turns, Chromium calls that a scroll.
test "each finger's tap rings its bell once as it lifts, whatever the other fingers are doing" {
  set_time_limit(120s)
  finger_count = each(1, 2, 3, 4)
  var rng = random.new(finger_count)
  tab = phone(390, 1400)
  var resting = Map<Int, Int>(), expected = List<Text>()
  for _ in 0..60 {
    finger = 1 + rng.below(finger_count)
    if resting.swap_remove(finger) is some(place) {
      (target, bell) = places[place]
      if rng.below(2) == 0 { tab.finger_move(target, 37.0, 14.0, finger: finger) }
      tab.finger_up(finger: finger)
      if bell is some(name) { expected.push(name) }
    } else {
      place = rng.below(places.size)
      tab.finger_down(places[place].0, 35.0, 12.0, finger: finger)
      resting[finger] = place
    }

    expect struck() == expected and chosen_bells(tab) == [expected.last() else "G5"]
    expect tab.count(css(".ringing")) <= 3
  }
}

test "scrolling, zooming or an interruption rings nothing, and the next taps ring as ever" {
  // Each finger's move, across and down. With no move, the touch is interrupted.
  moves: List<List<(F64, F64)>> = [
    [(60.0, 0.0)],
    [(0.0, -80.0), (0.0, -80.0)],
    [(-30.0, 0.0), (60.0, 0.0)],
    [(0.0, 0.0), (120.0, 0.0)],
    [(0.0, 0.0), (0.0, 0.0), (0.0, -80.0)],
    [(0.0, 0.0), (0.0, 0.0)],
  ]
  gesture = moves[each(0..moves.size)]
  targets = ["Ring E5", each("Ring G5", "Start the rehearsal"), "Ring D6"]
  tab = phone(390, 844)
  for i in 0..gesture.size { tab.finger_down(targets[i], 35.0, 20.0, finger: i + 1) }
  if gesture.all(move => move == (0.0, 0.0)) {
    tab.cancel_touch()
  } else {
    for i, (across, down) in gesture {
      if (across, down) == (0.0, 0.0) { continue }
      tab.finger_move(targets[i], 35.0 + across, 20.0 + down, finger: i + 1)
    }

    for i in 0..gesture.size { tab.finger_up(finger: i + 1) }
  }

  wait(1s)
  expect struck() == []
  tab.tap("Ring B5")
  tab.finger_down("Ring C4", 35.0, 50.0)
  tab.finger_down("Ring G5", 35.0, 50.0, finger: 2)
  for finger in [2, 1] { tab.finger_up(finger: finger) }
  expect struck() == ["B5", "G5", "C4"]
}

test "two fingers ring nothing in the first hearing, and afterward choose the answer" {
  tab = practicing([entry("F4 G4 E♭5 C6")])
  is_early = each(true, false)
  if not is_early { _ = listen() }
  tab.finger_down("Ring F4", 35.0, 50.0)
  tab.finger_down("Ring E♭5", 35.0, 50.0, finger: 2)
  for finger in [1, 2] { tab.finger_up(finger: finger) }
  wait(5s)
  expect heard()[2..].flat_map(names).join(" ") == (if is_early { "" } else { "F4 E♭5" })
  expect tab.texts(css("#go-on"))
    == [if is_early { "Ring a bell to choose it" } else { "E♭5 was missing" }]
}

test "two fingers ring two bells of a review's ranking" {
  tab = practicing([entry("F4 G4 E♭5 C6")])
  _ = play(tab, false)
  tab.click("See how you did")
  tab.click("Review chord 1")
  wait(1s)
  tab.finger_down(css(".omissions b", text: "C6"), 5.0, 5.0)
  tab.finger_down(css(".omissions b", text: "F4"), 5.0, 5.0, finger: 2)
  for finger in [1, 2] { tab.finger_up(finger: finger) }
  expect last_mix() == "C6 F4" and tab.is_visible("The gap that F4 leaves")
}

test "fingers that are still down when a review closes ring nothing" {
  tab = practicing([entry("F4 G4 E♭5 C6")])
  _ = play(tab, false)
  tab.click("See how you did")
  tab.click("Review chord 1")
  wait(1s)
  before = struck()
  tab.finger_down(css(".omissions b", text: "C6"), 5.0, 5.0)
  tab.finger_down(css(".omissions b", text: "F4"), 5.0, 5.0, finger: 2)
  tab.press("escape")
  for finger in [1, 2] { tab.finger_up(finger: finger) }
  expect tab.count(css("dialog")) == 0 and struck() == before
}

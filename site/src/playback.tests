import test_tabs { BrowserTab, css, open_tab, wait }
import ./listener { answer, listen, started }
import ./speaker { FakeSpeaker, heard, names }

with test_tabs, Speaker = FakeSpeaker {}

// Whether these were played at many loudnesses, over most of the range.
fn are_varied(strikes: [Strike]) -> Bool {
  softenings = Set.of(strikes.map(strike => strike.softening))
  softenings.size >= 5 and softenings.any(it => it <= 2) and softenings.any(it => it >= 6)
}

// `strikes` holds a first chord and then a second, again and again.
fn expect_varied_pairs(strikes: [Strike]) {
  pairs = strikes.chunks(2).list()
  expect are_varied(pairs.map(pair => pair[0])) and are_varied(pairs.map(pair => pair[1]))
  differences = pairs.map(pair => pair[1].softening - pair[0].softening)
  expect differences.any(it => it > 2) and differences.any(it => it < -2)
  expect not differences.has(0)
}

test "the first hearing has new loudnesses in each rehearsal" {
  tab = started()
  for _ in 0..20 {
    _ = listen()
    tab.click("Start over")
    tab.click("Start the rehearsal")
  }

  expect_varied_pairs(heard()[..40])
}

test "the first hearing has new loudnesses in each later round" {
  var strikes = List<Strike>()
  tab = started()
  for _ in 0..3 {
    answer(tab, listen().second[0])
    for _ in 0..7 {
      tab.click("Next chord")
      chords = listen()
      strikes.extend(heard()[heard().size - 2..])
      answer(tab, chords.second[0])
    }

    tab.click("Start over")
    tab.click("Leave")
    tab.click("Start the rehearsal")
  }

  expect_varied_pairs(strikes)
}

test "a chord that's replayed alone has a new loudness each time, by its button or its key" {
  (button, key) = each(("First chord", "f"), ("Second chord", "s"))
  is_by_key = each(false, true)
  tab = started()
  _ = listen()
  for _ in 0..20 {
    if is_by_key { tab.press(key) } else { tab.click(button) }
  }

  expect heard().size == 22 and are_varied(heard()[2..])
}

// The claims allow any single bell before the answer, even one that gives it away.
test "in every round, each button and key plays what it names and nothing else" {
  set_time_limit(120s)
  is_by_key = each(false, true)
  tab = started()
  for number in 1..=8 {
    before = if number == 1 { 0 } else { heard().size }
    if number > 1 { tab.click("Next chord") }
    chords = listen()
    expect chords.first == tab.texts(css(".ringer .name"))

    var controls: List<(Text, Text, List<List<Text>>)> = [
      ("Hear both", "b", [chords.first, chords.second]),
      ("First chord", "f", [chords.first]),
      ("Second chord", "s", [chords.second]),
    ]
    for i, name in chords.first { controls.push(("Ring {name}", "{i + 1}", [[name]])) }

    var expected: List<List<Text>> = [chords.first, chords.second]
    for (button, key, sounds) in controls {
      if is_by_key { tab.press(key) } else { tab.click(button) }
      wait(10s)
      expected.extend(sounds)
    }

    expect heard()[before..].map(names) == expected
    answer(tab, chords.missing())
  }
}

// Starts "With and without", and takes a step before its second chord can come in. Returns the
// names in all that has sounded since that step.
fn interrupt_comparison(tab: BrowserTab, bell: Str, step: Str) -> List<List<Text>> {
  tab.click("With and without {bell}")
  wait(each(0s, 2s))
  before = heard().size
  tab.click(step)
  wait(10s)
  heard()[before..].map(names)
}

test "the first screen's comparison doesn't run on into a round" {
  since = interrupt_comparison(open_tab("/"), "G5", "Start the rehearsal")
  expect since.map(chord => chord.size) == [3, 2]
}

test "one round's comparison doesn't run on into the next" {
  tab = started(level: "tucked")
  missing = listen().missing()
  answer(tab, missing)
  expect interrupt_comparison(tab, missing, "Next chord").map(chord => chord.size) == [6, 5]
}

test "after the answer, the gap is played with and without its bell at one loudness" {
  tab = started()
  chords = listen()
  answer(tab, chords.missing())
  tab.click("With and without {chords.missing()}")
  expect listen() == chords
  strikes = heard().reversed()
  expect strikes[0].softening == strikes[1].softening
}

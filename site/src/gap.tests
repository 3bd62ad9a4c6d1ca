import test_tabs { BrowserTab, css, open_tab, wait }
import ./listener { answer, listen, started }
import ./speaker { FakeSpeaker, Speaker, heard, names }

with test_tabs, Speaker = FakeSpeaker {}

// The height of one of the picture's shapes at each step.
fn heights(tab: BrowserTab, shape: Str) -> Map<Int, Int> {
  points = tab.attribute(css(".skyline polygon.{shape}"), "points") else panic("it has no points")
  Map.of(points.split(' ').list(), point => {
    (x, y) = point.cut(',')
    (x.to_int() else panic("x is no number"), -(y?.to_int() else panic("y is no number")))
  })
}

fn area(tab: BrowserTab, shape: Str) -> Int { heights(tab, shape).values().sum() }

test "the sample's G5 is drawn behind C4's twelfth" {
  tab = open_tab("/")
  (own, sounding, covered) =
    (heights(tab, "own"), heights(tab, "sounding"), heights(tab, "covered"))

  // C4's note is at step 6, and there are four steps to a semitone.
  expect (own[6], sounding[6], covered[6]) == (0, 1000, 0)

  // G5's note is 19 semitones up, where C4 has its twelfth.
  expect (own[82], sounding[82], covered[82]) == (1000, 800, 800)

  // G5's twelfth is 19 more, where D6 has its octave.
  expect (own[158], sounding[158], covered[158]) == (800, 420, 420)
  expect 100 * area(tab, "covered") / area(tab, "own") == 71
  expect tab.texts(css(".story")) == [
    "The others cover 71% of G5. C4's twelfth lands on its note. The best clue is its twelfth, at 2352 Hz.",
  ]
}

test "the labels stand over the hills that they name" {
  tab = open_tab("/")

  // The picture runs from step 0 to step 240, at the foot of D6's highest tone.
  expect tab.attribute(css(".skyline svg"), "viewBox")?.starts_with("0 ") == true
  expect tab.attribute(css(".notes .picked"), "style")?.contains("34.17%") == true
  expect tab.attribute(css(".tones .twelfth"), "style")?.contains("65.83%") == true
}

test "the picture follows the bell that's rung, and the gap can be heard" {
  tab = open_tab("/")
  tab.click("Ring D6")
  expect 100 * area(tab, "covered") / area(tab, "own") == 37
  tab.click("With and without D6")
  wait(5s)
  expect heard()[1..].map(strike => names(strike).join(" ")) == ["C4 E5 G5 B5 D6", "C4 E5 G5 B5"]
}

test "a round's gap is drawn only after the answer, and is the missing bell's" {
  tab = started()
  chords = listen()
  tab.click("Ring {chords.missing()}")
  expect tab.count(css("polygon.covered")) == 0 and tab.count(css(".story")) == 0
  (whole, own) = (area(tab, "sounding"), area(tab, "own"))

  answer(tab, chords.second[0])
  expect tab.is_visible("The gap that {chords.missing()} leaves")
  expect area(tab, "sounding") == whole - own
  percent = 100 * area(tab, "covered") / own
  expect tab.texts(css(".story strong")) == ["The others cover {percent}% of {chords.missing()}."]
}

test "the picture's frame just fits the hills, wherever the chord begins" {
  tab = started(level: each("open", "shaded", "tucked"))
  answer(tab, listen().missing())
  sounding = heights(tab, "sounding")
  (left, right) = (sounding.keys()[0], sounding.keys()[sounding.size - 1])
  top = sounding.values().max() else 0
  expect tab.attribute(css(".skyline svg"), "viewBox") == "{left} {-top} {right - left} {top}"
}

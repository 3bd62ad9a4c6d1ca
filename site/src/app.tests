import test_tabs { css, open_tab, role, wait }
import ./listener { answer, listen, started }
import ./speaker { FakeSpeaker, heard, last_heard }

test "the first screen is silent until a bell is rung" with test_tabs, Speaker = FakeSpeaker {} {
  tab = open_tab("/")
  expect tab.texts(css(".ringer .name")) == ["C4", "E5", "G5", "B5", "D6"]
  expect heard().is_empty()

  tab.click("Ring B5")
  expect last_heard() == ["B5"]
  expect tab.texts(css(".ringer:has(.ringing) .name")) == ["B5"]
  expect tab.count(role(:alert)) == 0
  wait(2s)
  expect tab.count(css(".ringing")) == 0
}

test "a browser with no sound is told so"
    with test_tabs, Speaker = FakeSpeaker { has_sound: false } {
  tab = open_tab("/")
  tab.click("Ring B5")
  expect tab.texts(role(:alert)) == ["This browser can't play sound, so try another."]
}

test "the largest chord fits a small phone" with test_tabs, Speaker = FakeSpeaker {} {
  tab = started(level: "buried")
  tab.resize(320, 640)
  chords = listen()
  expect not tab.overflows_horizontally(css("html"))
  for box in tab.bounding_boxes(css(".ringer")) { expect box.width >= 40.0 }

  answer(tab, chords.missing())
  expect not tab.overflows_horizontally(css("html"))
  names = tab.bounding_boxes(css(".notes span"))
  for i, name in names { expect not names[..i].any(other => other.overlaps(name)) }
}

test "a screen reader keeps quiet while the chords ring" with test_tabs, Speaker = FakeSpeaker {} {
  tab = started()
  expect tab.attribute(css(".words"), "aria-live") == "off"
  _ = listen()
  expect tab.attribute(css(".words"), "aria-live") == "polite"
}

test "pressing things at random breaks nothing, with the real speaker" with test_tabs {
  set_time_limit(120s)
  tab = started(level: "tucked")
  wait(5s)
  tab.run_random_steps(60)
}

test "the help explains practice, and admits that an outer bell can hide best" with test_tabs {
  tab = open_tab("/")
  tab.click("How it works")
  expect tab.has_text(role(:dialog), "a list, which holds 24. A practice plays the first eight")
  expect tab.has_text(role(:dialog), "an outer bell can top the ranking")
}

test "the help says that bells ring on, and what damps them" with test_tabs {
  tab = open_tab("/")
  tab.click("How it works")
  expect tab.has_text(role(:dialog), "Up to three bells ring at once")
  expect tab.has_text(role(:dialog), "A chord damps them all")
}

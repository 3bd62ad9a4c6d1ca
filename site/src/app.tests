import test_tabs { css, open_tab, role, wait }
import ./speaker { FakeSpeaker, heard, last_heard }

test "the first screen is silent until a bell is rung" with test_tabs, Speaker = FakeSpeaker {} {
  tab = open_tab("/")
  expect tab.texts(css(".ringer .name")) == ["C4", "E5", "G5", "B5", "D6"]
  expect heard().is_empty()

  tab.click("Ring B5")
  expect last_heard() == ["B5"]
  expect tab.texts(css(".ringer:has(.ringing) .name")) == ["B5"]
  expect tab.count(role(:alert)) == 0
  wait(2s)
  expect tab.count(css(".ringing")) == 0
}

test "a browser with no sound is told so"
    with test_tabs, Speaker = FakeSpeaker { has_sound: false } {
  tab = open_tab("/")
  tab.click("Ring B5")
  expect tab.texts(role(:alert)) == ["This browser can't play sound, so try another."]
}

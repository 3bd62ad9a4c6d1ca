import test_tabs { css, open_tab }
import ./listener { chosen_bells, listen }
import ./speaker { FakeSpeaker, Speaker }

with test_tabs, Speaker = FakeSpeaker {}

test "the first level is kept until a reload, and the chosen bell only until the screen is left" {
  tab = open_tab("/")
  tab.click("Ring C4")
  expect chosen_bells(tab) == ["C4"]
  tab.type("First level", "Level 4: Well hidden, 6 bells")
  tab.click("Start the rehearsal")
  expect chosen_bells(tab) == []
  if each(false, true) { tab.click("Ring {listen().first[0]}") }

  tab.click("Start over")
  expect tab.value("First level") == "hidden" and chosen_bells(tab) == ["G5"]
  expect tab.texts(css("option[value=hidden]")) == ["Level 4: Well hidden, 6 bells"]
  tab.reload()
  expect tab.value("First level") == "open"
}

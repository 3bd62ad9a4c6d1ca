import test_tabs { css }
import ./listener { Played, play_each, started }
import ./speaker { FakeSpeaker, Speaker }

with test_tabs, Speaker = FakeSpeaker {}

fn points(round: Played) -> Int {
  if round.guess == round.missing { round.overlap } else { 0 }
}

test "a whole rehearsal is added up, listed and remembered" {
  tab = started()
  played = play_each(tab, [true, true, true, true, false, false, true, false])
  score = played.sum(points)
  expect played.map(round => round.bell_count) == [3, 4, 5, 6, 7, 6, 5, 6]
  expect tab.texts(css(".progress > :is(span, b)")) == ["Chord 8 of 8", "{score} points"]
  expect tab.count(css(".found")) == 5 and tab.count(css(".missed")) == 3

  tab.click("See how you did")
  expect tab.is_visible("Wilfred suspects that you're on to him.")
  expect tab.texts(css(".finale dd")) == ["{score}", "5 of 8", "{played[3].overlap}%", "{score}"]
  expect tab.is_visible("New best score!")

  titles = ["In the open", "Shaded", "Tucked in", "Well hidden", "Buried"]
  for i, round in played {
    expect tab.texts(css("tbody tr"))[i]
      == "{i + 1} {titles[round.bell_count - 3]} {round.missing} {round.guess} {round.overlap}% {points(round)} Review"
  }

  tab.reload()
  expect tab.is_visible("Best score: {score}")
}

test "what's said of Wilfred goes by how many bells were found" {
  set_time_limit(120s)
  (finds, words) = each(
    (2, "Wilfred got away with it."),
    (3, "Wilfred suspects that you're on to him."),
    (6, "Wilfred has started to sit up straight."),
    (7, "Wilfred has started to sit up straight."),
  )
  tab = started()
  _ = play_each(tab, List.filled_by(8, i => i < finds))
  tab.click("See how you did")
  expect tab.texts(css(".finale h2")) == [words]
}

test "the second chord is louder than the first exactly half of the time" {
  all = List.filled_by(dynamics_count, roll => dynamics(roll))
  expect Set.of(all).size == 72
  expect all.count(pair => pair.second < pair.first) == 36
}

fn at(id: Int, x: F64, y: F64 = 0.0) -> Finger { Finger { id, x, y } }

test "a finger that strays over 15 pixels ends every tap, even if it comes back" {
  (x, y, is_tap) = each((9.0, 12.0, true), (9.0, 12.1, false), (-15.1, 0.0, false))
  var fingers = Fingers()
  fingers.land([at(1, 0.0), at(2, 100.0)], 2)
  fingers.move([at(1, x, y: y)])
  fingers.move([at(1, 0.0)])
  expect fingers.lift(1) == is_tap and fingers.lift(2) == is_tap
  expect not fingers.lift(1)
}

test "a finger can tap beside one that has slid and come to rest" {
  var fingers = Fingers()
  fingers.land([at(1, 0.0)], 1)
  fingers.move([at(1, 80.0)])
  fingers.land([at(2, 200.0)], 2)
  fingers.move([at(1, 82.0)])
  expect fingers.lift(2) and not fingers.lift(1)
}

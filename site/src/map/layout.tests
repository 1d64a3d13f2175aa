import ../rules/fixtures { forked_river }

test "branches get lanes of their own, on either side of their fork" {
  [start, fork, left, right, far] = of(forked_river()).points else panic("there are five places")
  expect start.x < fork.x < left.x < far.x and left.x < right.x
  expect start.y == fork.y and left.y == far.y
  expect (fork.y - left.y, right.y - fork.y) == (39.0, 39.0)
}

test "a river that lies downstream runs to the left, and stays in the frame" {
  var river = forked_river()
  river.landings[0].reach.lies = :downstream
  layout = of(river)
  expect layout.points[4].x < layout.points[0].x
  expect layout.points.all(point => 0.0 < point.x < layout.width and 0.0 < point.y < layout.height)
}

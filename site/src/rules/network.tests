fn limit(from: Size, to: Size, most: Int) -> Limit { Limit { from, to, most, cause: :wait } }

test "a window's ends are the tightest chains to the calendar and back" {
  var network = Network(4)
  for point in 0..3 { expect network.add(limit(point, 3, -2)) }
  for each in [limit(3, 1, 20), limit(0, 1, 4), limit(3, 0, 5)] { expect network.add(each) }

  expect network.window(1).earliest == 2 and network.window(1).latest == 9
  expect network.window(1).from_above?.limits == [limit(3, 0, 5), limit(0, 1, 4)]
  expect network.window(2).latest is none
}

test "a limit that just fits is kept, and one that's a day short is refused with its loop" {
  var network = Network(3)
  for each in [limit(0, 1, 5), limit(1, 2, 4), limit(2, 0, -9)] { expect network.add(each) }

  expect not network.add(limit(2, 0, -10))
  found = network.loop_against(limit(2, 0, -10))
  expect found?.most == -1
  expect found?.limits == [limit(2, 0, -10), limit(0, 1, 5), limit(1, 2, 4)]
  expect network.limits.size == 3
}

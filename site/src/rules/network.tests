fn limit(from: Size, to: Size, most: Int) -> Limit { Limit { from, to, most, cause: :wait } }

test "limits add up along the tightest chain" {
  var network = Network(4)
  for each in [limit(0, 2, 20), limit(1, 2, 4), limit(0, 1, 5)] { expect network.add(each) is none }

  expect network.tightest(0, 2)?.most == 9
  expect network.tightest(0, 2)?.limits == [limit(0, 1, 5), limit(1, 2, 4)]
  expect network.tightest(2, 0) is none
  expect network.tightest(0, 3) is none
}

test "a limit that just fits is kept, and one that's a day short is refused with its loop" {
  var network = Network(3)
  for each in [limit(0, 1, 5), limit(1, 2, 4), limit(2, 0, -9)] { expect network.add(each) is none }

  found = network.add(limit(2, 0, -10))
  expect found?.most == -1
  expect found?.limits == [limit(2, 0, -10), limit(0, 1, 5), limit(1, 2, 4)]
  expect network.limits.size == 3
}

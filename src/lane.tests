test "new arrivals get every other turn, and the newest goes first" {
  var lane = Lane<Int>.new()
  for item in [3, 2, 1] { lane.add(item) }
  expect lane.pop() == 1
  lane.put_back(1)

  var served = List<Int?>()
  for item in 10..16 {
    lane.add(item)
    served.push(lane.pop())
  }

  expect served == [10, 2, 12, 3, 14, 1]
  expect List.filled_by(4, _ => lane.pop()) == [15, 13, 11, none]
}

test "it shows the latest items, and stores at most twice as many" {
  capacity = each(1..6)
  var recent = Recent<Int>.new(capacity), all = List<Int>()
  for item in 0..40 {
    recent.push(item)
    all.push(item)
    expect recent.items() == all[max(0, all.size - capacity)..]
    expect recent.kept.size <= 2 * capacity
  }
}

test "after a reset, it goes on from the new items" {
  var recent = Recent<Int>.new(3)
  for item in 0..5 { recent.push(item) }
  recent.reset([7, 8, 9])
  recent.push(10)
  expect recent.items() == [8, 9, 10]
}

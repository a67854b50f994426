test "it shows the latest items, and stores at most twice as many" {
  capacity = each(1..6)
  var recent = Recent<Int>.new(capacity), all = List<Int>()
  for item in 0..40 {
    recent.push(item)
    all.push(item)
    expect recent.items() == all[max(0, all.size - capacity)..]
    expect recent.kept.size <= 2 * capacity
  }
}

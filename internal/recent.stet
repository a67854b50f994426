// Keeps the latest items of a stream in one slice, which a vector loop can run over.

// Old items are dropped in bulk once they fill half of the list, so a push takes constant time on
// average.
pub type Recent<T: Owned> { pub readonly capacity: Int, kept: List<T> } where capacity > 0
  claim @kept.size <= 2 * @capacity

pub fn Recent.new(capacity: Int) -> Recent<T> {
  require capacity > 0

  claim result.capacity == capacity and result.items().is_empty()

  Recent { capacity, kept: [] }
}

// At most `capacity` items, oldest first.
pub fn Recent.items(self) -> [T] { @kept.last_items(@capacity) }

pub fn Recent.push(edit self, take item: T) {
  claim @capacity == old @capacity
  claim identical(@items(), latest((old self).items() + [old item], @capacity))

  if @kept.size - @capacity >= @capacity { @kept.remove_range(0, @kept.size - @capacity) }
  @kept.push(item)
}

pub fn Recent.reset(edit self, take items: List<T>) {
  require items.size <= @capacity

  claim @capacity == old @capacity and identical(@items(), old items)

  @kept = items
}

// The last `count` items, or all of them if there are fewer.
pub spec fn latest<T: Exact>(items: [T], count: Int) -> [T] {
  require count >= 0

  items[max(0, items.size - count)..]
}

pub spec fn are_in_step(a: Recent<F64>, b: Recent<F64>) -> Bool {
  a.capacity == b.capacity and a.items().size == b.items().size
}

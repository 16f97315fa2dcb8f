// A Fenwick tree. It's a row of slots in which any one can be added to, and any number of the first
// ones can be combined, in logarithmic time.
//
// Each call has to pass the same `combine`. That mustn't depend on the order or the grouping of its
// values, and combining a value with `empty` has to leave it as it is.

// Node `at` holds the slots from `at & (at + 1)` to `at`, combined.
pub type PrefixTree<T: Plain> { nodes: List<T>, empty: T }

pub fn PrefixTree.new(size: Size, empty: T) -> PrefixTree<T> {
  PrefixTree { nodes: List.filled(size, empty), empty }
}

pub fn PrefixTree.add(edit self, slot: Size, value: T, combine: fn(T, T) -> T) {
  require slot < @nodes.size

  var at: Int = slot
  while at < @nodes.size {
    @nodes[at] = combine(@nodes[at], value)
    at |= at + 1
  }
}

// Combines all that has been added to the slots before `end`.
pub fn PrefixTree.before(self, end: Size, combine: fn(T, T) -> T) -> T {
  require end <= @nodes.size

  var total = @empty, rest: Int = end
  while rest > 0 {
    total = combine(total, @nodes[rest - 1])
    rest &= rest - 1
  }

  total
}

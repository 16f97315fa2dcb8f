// A Fenwick tree. It's a row of slots in which any one can be filled, and any number of the first
// ones can be combined, in logarithmic time.

import ./tally { Tally }

pub type PrefixTree<T: Tally> { nodes: List<T> }

pub fn PrefixTree.new(size: Size) -> PrefixTree<T> {
  PrefixTree { nodes: List.filled(size, T.empty()) }
}

pub fn PrefixTree.add(edit self, slot: Size, value: T) {
  require slot < @nodes.size

  var at: Int = slot
  while at < @nodes.size {
    @nodes[at] = @nodes[at].combine(value)
    at |= at + 1
  }
}

// Combines all that has been added to the slots before `end`.
pub fn PrefixTree.before(self, end: Size) -> T {
  require end <= @nodes.size

  var total = T.empty(), rest: Int = end
  while rest > 0 {
    total = total.combine(@nodes[rest - 1])
    rest &= rest - 1
  }

  total
}

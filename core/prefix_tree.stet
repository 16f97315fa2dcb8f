// A Fenwick tree. It's a row of slots in which any one can be filled, and any number of the first
// ones can be combined, in logarithmic time.

import ./tally { Tally }

pub type PrefixTree<T: Tally> {
  pub readonly nodes: List<T>,
  pub readonly slots: ProofOnly<List<T>>,
}
  claim @slots.size == @nodes.size
  claim every at in 0..@nodes.size { holds_its_slots(@nodes[at], at, @slots) }

pub fn PrefixTree.new(size: Size) -> PrefixTree<T> {
  claim result.nodes.size == size
  claim result.slots.size == size and every slot in result.slots { identical(slot, T.empty()) }

  nodes = List.filled(size, T.empty())
  PrefixTree { nodes, slots: proof_only(nodes) }
}

// Puts a value in a slot that's empty.
pub fn PrefixTree.fill(edit self, slot: Size, value: T) {
  proved require slot < @slots.size and identical(@slots[slot], T.empty())
  proved require value.is_tally_of([value])
  claim identical(@slots, (old @slots).with_item_at(slot, value))
  claim never panics
  claim terminates

  spec filled = @slots.with_item_at(slot, value)
  var at: Int = slot
  while at < @nodes.size {
    invariant @nodes.size == filled.size and first_slot(at) <= slot <= at
    invariant every k in 0..@nodes.size {
      holds_its_slots(@nodes[k], k, if k < at { filled } else { @slots })
    }

    decreases max(@nodes.size - at, 0)

    proof next_holder(at)
    @nodes[at] = @nodes[at].combine(value)
    at |= at + 1
  }

  @slots = proof_only(filled)
}

// Combines the slots before `end`.
pub fn PrefixTree.before(self, end: Size) -> T {
  require end <= @nodes.size
  claim result.is_tally_of(@slots[..end])
  claim never panics
  claim terminates

  var total = T.empty(), rest: Int = end
  while rest > 0 {
    invariant 0 <= rest <= end and total.is_tally_of(@slots[rest..end])
    decreases rest

    total = total.combine(@nodes[rest - 1])
    rest &= rest - 1
  }

  total
}

// Node `at` holds the slots from this one to `at`, combined.
spec fn first_slot(at: Int) -> Int { at & (at + 1) }

spec fn holds_its_slots<T: Tally>(node: T, at: Int, slots: [T]) -> Bool {
  0 <= first_slot(at) <= at < slots.size and node.is_tally_of(slots[first_slot(at)..=at])
}

// Of the nodes after `at`, the first that holds any of its slots is `at | (at + 1)`. It has them
// all.
proof fn next_holder(at: Size) {
  spec next = at | (at + 1)
  claim at < next and first_slot(next) <= first_slot(at)
  claim every k in at + 1..next { first_slot(k) > at }
}

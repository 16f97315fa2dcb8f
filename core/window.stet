// The windows that the sweeps run over. rule.stet says how a span becomes one.

import ./rule { Criteria, Edges, Side, edges }
import ./stretch { Stretch }

// `index` is where the window's item is in its list.
pub data Window { group: Size, low: Int, high: Int, index: Size }

// Whether this window's low edge is at or before the other's high edge. The groups lie one after
// another along a single line, so if this is true both ways round, the groups are equal too.
pub fn Window.opens_by(self, other: Window) -> Bool {
  @group < other.group or (@group == other.group and @low <= other.high)
}

// Whether two windows belong to items that match.
pub spec fn Window.meets(self, other: Window) -> Bool { @opens_by(other) and other.opens_by(self) }

pub spec fn are_in_order(all: [Window]) -> Bool {
  every j in 0..all.size {
    every i in 0..j { (all[i].group, all[i].low) <= (all[j].group, all[j].low) }
  }
}

// The window of the item at `index`, or none if it can't match anything.
pub fn window_at(stretches: [Stretch], index: Size, side: Side, criteria: Criteria) -> Window? {
  require index < stretches.size

  Edges { low, high } = try edges(stretches[index], side, criteria)
  Window { group: stretches[index].group, low, high, index }
}

// The windows of the items that could match something, in order of group and then low edge.
pub fn windows(stretches: [Stretch], side: Side, criteria: Criteria) -> List<Window> {
  claim never panics
  claim terminates
  claim are_in_order(result) and result.all_distinct(window => window.index)
  claim every window in result {
    window.index < stretches.size and window_at(stretches, window.index, side, criteria) == window
  }

  claim every index in 0..stretches.size {
    if window_at(stretches, index, side, criteria) is some(window) { result.has(window) }
  }

  var found = List<Window>()
  for index in 0..stretches.size {
    invariant every window in found {
      window.index < index and window_at(stretches, window.index, side, criteria) == window
    }

    if window_at(stretches, index, side, criteria) is some(window) { found.push(window) }
  }

  // Two stable radix sorts are faster than one sort that compares tuples.
  found.sort_by_int(window => window.low)
  found.sort_by_int(window => window.group)
  found
}

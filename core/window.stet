// The windows that the sweeps run over. rule.stet says how a span becomes one.

import ./rule { Criteria, Side, edges }
import ./stretch { Stretch }

// `index` is where the window's item is in its list.
pub data Window { group: Size, low: Int, high: Int, index: Size }

// Whether this window's low edge is at or before the other's high edge. The groups lie one after
// another along a single line, so if this is true both ways round, the groups are equal too.
pub fn Window.opens_by(self, other: Window) -> Bool {
  @group < other.group or (@group == other.group and @low <= other.high)
}

// The windows of the items that could match something, in order of group and then low edge.
pub fn windows(stretches: [Stretch], side: Side, criteria: Criteria) -> List<Window> {
  var found = List<Window>()
  for index, stretch in stretches {
    if edges(stretch, side, criteria) is some(each) {
      found.push(Window { group: stretch.group, low: each.low, high: each.high, index })
    }
  }

  // Two stable radix sorts are faster than one sort that compares tuples.
  found.sort_by_int(window => window.low)
  found.sort_by_int(window => window.group)
  found
}

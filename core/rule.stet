// What it means for two spans to match.
//
// Every rule comes down to the same two comparisons. Each span is turned into a window with a low
// and a high edge, and two spans match exactly when each window's low edge is at or before the
// other's high edge. So the sweeps only know about windows, and never look at a pair that overlaps
// but fails the rule.

import ./stretch { Stretch }

// Which spans match. Under any rule, two that only touch don't unless the caller asks for that.
pub type Rule<Length> =
  | overlaps
  // The left span has all of the right one. Their starts or their ends may be equal.
  | contains
  // The right span has all of the left one.
  | within
  | shares_at_least(Length)

// A rule, and whether spans match if one ends just where the other starts.
pub data Criteria { rule: Rule<Steps>, touching: Bool }

// A length in positions.
pub type Steps = Int where it >= 0

pub type Side = left | right

pub data Edges { low: Int, high: Int }

// The rules in the words of the specification. It shares no code with the windows.
pub spec fn matches(left: Stretch, right: Stretch, criteria: Criteria) -> Bool {
  shared = min(left.end, right.end) - max(left.start, right.start)
  only_touch = left.end == right.start or right.end == left.start
  left.group == right.group
    and shared >= 0
    and (criteria.touching or not only_touch)
    and match criteria.rule {
      :overlaps => true
      :contains => left.start <= right.start and right.end <= left.end
      :within => right.start <= left.start and left.end <= right.end
      :shares_at_least(minimum) => shared >= minimum
    }
}

// Returns none for a span that can't match anything. The low edge may be above the high one.
pub fn edges(stretch: Stretch, side: Side, criteria: Criteria) -> Edges? {
  Stretch { start, end, .. } = stretch

  // Positions are whole numbers, so to be strictly before one is to be a step before it or more.
  // An edge that would be beyond the range of Int is one that no other span can reach.
  margin = if criteria.touching { 0 } else { 1 }
  match (criteria.rule, side) {
    (:overlaps, _) | (:shares_at_least(0), _) => Edges {
      low: start,
      high: try end.checked_sub(margin),
    }
    (:shares_at_least(minimum), _) => {
      high = try end.checked_sub(minimum)
      if start <= high { Edges { low: start, high } } else { none }
    }
    (:contains, :left) | (:within, :right) => Edges { low: start, high: end }

    // The inner span's window is inside out: the outer span has to start by this one's start, and
    // last until its end. The margin only matters to an instant, which would touch an edge.
    (:contains, :right) | (:within, :left) => Edges {
      low: max(end, try start.checked_add(margin)),
      high: min(start, try end.checked_sub(margin)),
    }
  }
}

// Whether two items match, by the comparisons that the sweeps make.
pub fn is_match(left: Stretch, right: Stretch, criteria: Criteria) -> Bool {
  claim result == matches(left, right, criteria)

  a = edges(left, :left, criteria) else return false
  b = edges(right, :right, criteria) else return false
  left.group == right.group and a.low <= b.high and b.low <= a.high
}

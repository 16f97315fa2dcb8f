// What it means for two spans to match.
//
// Every rule comes down to the same two comparisons. Each span is turned into a window with a low
// and a high edge, and two spans match exactly when each window's low edge is at or before the
// other's high edge. So the sweeps only know about windows, and never look at a pair that overlaps
// but fails the rule.

import ./span { Point, Span }
import ./stretch { Stretch }

// Which spans match. Under any rule, two that only touch don't unless the caller asks for that.
pub type Rule<Length> =
  | overlaps
  // The left span has all of the right one. Their starts or their ends may be equal.
  | contains
  // The right span has all of the left one.
  | within
  | shares_at_least(Length)

// A rule, and whether spans match if one ends just where the other starts.
pub data Criteria { rule: Rule<Int>, touching: Bool } where not has_negative_minimum(rule)

pub fn has_negative_minimum(rule: Rule<Int>) -> Bool {
  rule is :shares_at_least(minimum) and minimum < 0
}

pub type Side = left | right

pub data Edges { low: Int, high: Int }

// The rules in the words of the specification. It shares no code with the windows.
pub spec fn spans_match<P: Point>(
  left: Span<P>,
  right: Span<P>,
  rule: Rule<P.Length>,
  touching: Bool,
) -> Bool {
  (left_start, left_end) = (left.start.position(), left.end.position())
  (right_start, right_end) = (right.start.position(), right.end.position())
  shared = min(left_end, right_end) - max(left_start, right_start)
  only_touch = left_end == right_start or right_end == left_start
  shared >= 0 and (touching or not only_touch) and match rule {
    :overlaps => true
    :contains => left_start <= right_start and right_end <= left_end
    :within => right_start <= left_start and left_end <= right_end
    :shares_at_least(minimum) => shared >= minimum.position()
  }
}

pub spec fn matches(left: Stretch, right: Stretch, criteria: Criteria) -> Bool {
  left.group == right.group
    and spans_match(
      Span { start: left.start, end: left.end },
      Span { start: right.start, end: right.end },
      criteria.rule,
      criteria.touching,
    )
}

// Returns none for a span that can't match anything. The low edge may be above the high one.
pub fn edges(stretch: Stretch, side: Side, criteria: Criteria) -> Edges? {
  Stretch { start, end, .. } = stretch

  // Positions are whole numbers, so to be strictly before one is to be a step before it or more.
  // An edge that would be beyond the range of Int is one that no other span can reach.
  margin = if criteria.touching { 0 } else { 1 }
  match (criteria.rule, side) {
    (:overlaps, _) | (:shares_at_least(0), _) => Edges {
      low: start,
      high: try end.checked_sub(margin),
    }
    (:shares_at_least(minimum), _) => {
      high = try end.checked_sub(minimum)
      if start <= high { Edges { low: start, high } } else { none }
    }
    (:contains, :left) | (:within, :right) => Edges { low: start, high: end }

    // The inner span's window is inside out: the outer span has to start by this one's start, and
    // last until its end. The margin only matters to an instant, which would touch an edge.
    (:contains, :right) | (:within, :left) => Edges {
      low: max(end, try start.checked_add(margin)),
      high: min(start, try end.checked_sub(margin)),
    }
  }
}

// Whether two items match, by the comparisons that the sweeps make.
pub fn is_match(left: Stretch, right: Stretch, criteria: Criteria) -> Bool {
  claim result == matches(left, right, criteria)
  claim if result { left.start <= right.end and right.start <= left.end }

  a = edges(left, :left, criteria) else return false
  b = edges(right, :right, criteria) else return false
  left.group == right.group and a.low <= b.high and b.low <= a.high
}

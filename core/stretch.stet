// The form in which the algorithms see an item: plain numbers, whatever the caller's types are.

import ./span { Point, Span }

// An item's span in positions, and the number of its group.
pub data Stretch { group: Size, start: Int, end: Int } where start <= end

// It's an i128 because a span can be longer than the greatest Int.
pub fn Stretch.length(self) -> i128 { i128(@end) - i128(@start) }

// What two stretches that overlap or touch have in common.
pub fn Stretch.shared_with(self, other: Stretch) -> Stretch {
  require @start <= other.end, other.start <= @end

  Stretch { group: @group, start: max(@start, other.start), end: min(@end, other.end) }
}

// Converts a list's spans. Lists that share `numbers` get the same number for the same group.
pub fn stretches<P: Point, Group: Key + Copy>(
  spans: [Span<P>],
  groups: [Group],
  edit numbers: Map<Group, Size>,
) -> List<Stretch> {
  from groups
  require groups.size == spans.size

  var converted = List<Stretch>()
  for index, span in spans {
    unused = numbers.size
    group = numbers.get_or_insert(groups[index], unused)
    converted.push(Stretch { group, start: span.start.position(), end: span.end.position() })
  }

  converted
}

// The form in which the algorithms see an item: plain numbers, whatever the caller's types are.

import ./span { Point, Span }

// An item's span in positions, and the number of its group.
pub data Stretch { group: Size, start: Int, end: Int } where start <= end

// It's an i128 because a span can be longer than the greatest Int.
pub fn Stretch.length(self) -> i128 { i128(@end) - i128(@start) }

// What two stretches that overlap or touch have in common.
pub fn Stretch.shared_with(self, other: Stretch) -> Stretch {
  require @start <= other.end, other.start <= @end

  Stretch { group: @group, start: max(@start, other.start), end: min(@end, other.end) }
}

// Converts a list's spans. Lists that share `numbers` get the same number for the same group.
pub fn stretches<P: Point, Group: Key + Copy>(
  spans: [Span<P>],
  groups: [Group],
  edit numbers: Map<Group, Size>,
) -> List<Stretch> {
  from groups
  require groups.size == spans.size
  proved require every span in spans { span.start.position() <= span.end.position() }
  proved require is_numbering(numbers)
  claim is_numbering(numbers) and is_extended(old numbers, numbers)
  claim are_converted(result, spans, groups, numbers)

  var converted = List<Stretch>()
  for index, span in spans {
    invariant is_numbering(numbers) and is_extended(old numbers, numbers)

    unused = numbers.size
    group = numbers.get_or_insert(groups[index], unused)
    converted.push(Stretch { group, start: span.start.position(), end: span.end.position() })
  }

  converted
}

// No two groups have the same number, and the map's size is one that's free.
pub spec fn is_numbering<Group: Key>(numbers: Map<Group, Size>) -> Bool {
  every index, entry in numbers.entry_list() { entry.value == index }
}

spec fn is_extended<Group: Key>(before: Map<Group, Size>, after: Map<Group, Size>) -> Bool {
  every group, number in before { after.get(group) == number }
}

spec fn are_converted<P: Point, Group: Key>(
  converted: [Stretch],
  spans: [Span<P>],
  groups: [Group],
  numbers: Map<Group, Size>,
) -> Bool {
  converted.size == groups.size
    and have_same_ends(converted, spans)
    and every index, group in groups { numbers.get(group) == converted[index].group }
}

pub spec fn have_same_ends<P: Point>(converted: [Stretch], spans: [Span<P>]) -> Bool {
  converted.size == spans.size and every index, span in spans {
    converted[index].start == span.start.position() and converted[index].end == span.end.position()
  }
}

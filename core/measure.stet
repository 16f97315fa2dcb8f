// Lemmas which show that adding up segments is the same as counting places one at a time. Nothing
// here is compiled.

import ./stretch { Stretch }
import ./timeline {
  Segment, all_shared, are_in_order, end_of, hold, line_length, place_of, shared, start_of, take_up,
}

// The number of the segments' places that pass a test.
pub spec fn time_where(segments: [Segment], test: fn(Int) -> Bool) -> Int {
  segments.sum(segment => range_list(segment.start, segment.end).count(test))
}

pub spec fn includes(stretch: Stretch, at: Int) -> Bool {
  start_of(stretch) <= at < end_of(stretch)
}

// Whether one of the first `count` stretches has this key, and includes the place.
pub spec fn is_taken(stretches: [Stretch], keys: [Size], key: Int, count: Int, at: Int) -> Bool {
  any index in 0..count {
    index < keys.size
      and index < stretches.size
      and keys[index] == key
      and includes(stretches[index], at)
  }
}

// The segments have just the places that a key's stretches do, and have each of them once.
pub spec fn are_segments_of(
  segments: [Segment],
  stretches: [Stretch],
  keys: [Size],
  key: Int,
) -> Bool {
  are_in_order(segments) and every at in 0..line_length {
    hold(segments, at) == is_taken(stretches, keys, key, stretches.size, at)
  }
}

// The number of a key's places that pass a test. Each is only counted in the first of the key's
// stretches that includes it.
pub spec fn time_of_key(
  stretches: [Stretch],
  keys: [Size],
  key: Int,
  test: fn(Int) -> Bool,
) -> Int {
  range_list(0, stretches.size).sum(index => added_by(stretches, keys, key, index, test))
}

pub spec fn added_by(
  stretches: [Stretch],
  keys: [Size],
  key: Int,
  index: Int,
  test: fn(Int) -> Bool,
) -> Int {
  stretch = stretches.get(index) else return 0
  if not (keys.get(index) is some(own) and own == key) { return 0 }

  range_list(start_of(stretch), end_of(stretch))
    .count(at => not is_taken(stretches, keys, key, index, at) and test(at))
}

// A key's segments have just as much time as its stretches do, however those overlap.
pub proof fn counted_once(
  segments: [Segment],
  stretches: [Stretch],
  keys: [Size],
  key: Int,
  test: fn(Int) -> Bool,
) {
  require keys.size == stretches.size, are_segments_of(segments, stretches, keys, key)
  claim time_where(segments, test) == time_of_key(stretches, keys, key, test)

  segments_on_line(segments, line_length, test)
  stretches_on_line(stretches, keys, key, stretches.size, line_length, test)
  count_same(
    range_list(0, line_length),
    at => hold(segments, at) and test(at),
    at => is_taken(stretches, keys, key, stretches.size, at) and test(at),
  )
}

proof fn stretches_on_line(
  stretches: [Stretch],
  keys: [Size],
  key: Int,
  count: Int,
  end: Int,
  test: fn(Int) -> Bool,
) {
  require keys.size == stretches.size, 0 <= count <= stretches.size, end >= line_length
  decreases count
  claim range_list(0, count).sum(index => added_by(stretches, keys, key, index, test))
    == range_list(0, end).count(at => is_taken(stretches, keys, key, count, at) and test(at))

  if count == 0 { return }
  last = count - 1
  start = start_of(stretches[last])
  stretches_on_line(stretches, keys, key, last, end, test)
  one_more_range(
    0,
    end,
    start,
    if keys[last] == key { end_of(stretches[last]) } else { start },
    at => is_taken(stretches, keys, key, last, at) and test(at),
    at => not is_taken(stretches, keys, key, last, at) and test(at),
    at => is_taken(stretches, keys, key, count, at) and test(at),
  )
}

proof fn segments_on_line(segments: [Segment], end: Int, test: fn(Int) -> Bool) {
  require are_in_order(segments), end >= line_length
  claim time_where(segments, test)
    == range_list(0, end).count(at => hold(segments, at) and test(at))

  if segments.last() is some(last) {
    earlier = segments[..segments.size - 1]
    segments_on_line(earlier, end, test)
    one_more_range(
      0,
      end,
      last.start,
      last.end,
      at => hold(earlier, at) and test(at),
      test,
      at => hold(segments, at) and test(at),
    )
  }
}

pub proof fn shared_is_counted(segments: [Segment], other: Segment) {
  require are_in_order(segments)
  claim all_shared(segments, other)
    == range_list(other.start, other.end).count(at => hold(segments, at))
  claim 0 <= all_shared(segments, other) <= other.end - other.start

  if segments.last() is some(last) {
    earlier = segments[..segments.size - 1]
    shared_is_counted(earlier, other)
    start = min(max(last.start, other.start), other.end)
    one_more_range(
      other.start,
      other.end,
      start,
      start + shared(last, other),
      at => hold(earlier, at),
      _ => true,
      at => hold(segments, at),
    )
  }
}

// `after` passes what `before` does, and also what `added` does from `start` up to `end`.
proof fn one_more_range(
  from: Int,
  to: Int,
  start: Int,
  end: Int,
  before: fn(Int) -> Bool,
  added: fn(Int) -> Bool,
  after: fn(Int) -> Bool,
) {
  require from <= start <= end <= to
  require every at in from..to {
    Int(after(at)) == Int(before(at)) + Int(start <= at < end and added(at))
  }

  decreases to - from
  claim range_list(from, to).count(after)
    == range_list(from, to).count(before) + range_list(start, end).count(added)

  if from < to {
    one_more_range(from, to - 1, min(start, to - 1), min(end, to - 1), before, added, after)
  }
}

// Counting a stretch's positions is the same as counting its places.
pub proof fn positions_are_places(
  stretch: Stretch,
  by_position: fn(Int) -> Bool,
  by_place: fn(Int) -> Bool,
) {
  require every position in stretch.start..stretch.end {
    by_position(position) == by_place(place_of(stretch.group, position))
  }

  claim range_list(stretch.start, stretch.end).count(by_position)
    == range_list(start_of(stretch), end_of(stretch)).count(by_place)
}

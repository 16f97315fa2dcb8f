// A caller's own type of point may break Point's rule that `at` undoes `position`. The package
// works on positions, so it has to stop there, or it would answer about other points.

import spanjoin { Rule, Span, Spans, shortest_gap, spans }
import ../helpers { panics }
import ../inputs { Item, Sketch, items_of }
import ./types { Reading, Time, sound }

fn time(hour: Int, minute: Int) -> Time { Time { hour, minute } }

test "a point that its position would round is refused" {
  expect panics(() => {
    shifts = spans([0], _ => time(6, 30), _ => time(14, 45))
    outages = spans([0], _ => time(14, 15), _ => time(15, 0))
    shifts.pairs(outages)
  })
}

type Small = Int where -9 <= it <= 9

// One value is reported as another, or if they're equal, nothing is wrong.
data Fault { value: Small, reported: Small }

fn Fault.reading(self, value: Int) -> Reading {
  if value == @value { Reading { value, reported: @reported } } else { sound(value) }
}

fn Fault.affects(self, value: Int) -> Bool { value == @value and value != @reported }

fn read_items(items: [Item], fault: Fault) -> Spans<Reading> {
  spans(items, item => fault.reading(item.start), item => fault.reading(item.end))
}

test "a list is refused just if it has a faulty point" (sketches: List<Sketch>, fault: Fault) {
  items = items_of(sketches, -9, 9)
  expect panics(() => read_items(items, fault))
    == items.any(item => fault.affects(item.start) or fault.affects(item.end))
}

test "a minimum is refused just if it's faulty" (minimum: Small, fault: Fault) {
  none_at_all = read_items([], fault)
  rule: Rule<Reading> = :shares_at_least(fault.reading(minimum.abs()))
  is_faulty = fault.affects(minimum.abs())
  expect panics(() => none_at_all.pairs(none_at_all, rule)) == is_faulty
  expect panics(() => none_at_all.counts(none_at_all, rule)) == is_faulty
  expect panics(() => none_at_all.largest_overlaps(none_at_all, rule)) == is_faulty

  (labels, least) = (List<Int>(), fault.reading(minimum.abs()))
  expect panics(() => none_at_all.totals(none_at_all, labels, least)) == is_faulty
  expect panics(() => none_at_all.totals_by_cause(none_at_all, labels, labels, least)) == is_faulty
}

test "a shortest gap is refused just if it's faulty" (length: Small, fault: Fault) {
  expect panics(() => shortest_gap(fault.reading(length.abs()))) == fault.affects(length.abs())
}

test "a length is exact, unless an end is faulty" (start: Small, end: Small, fault: Fault) {
  span = Span { start: fault.reading(start), end: fault.reading(end) }
  if fault.affects(start) or fault.affects(end) {
    expect panics(() => span.length())
  } else {
    expect span.length() == sound(end - start)
  }
}

// A caller's own type of point may break Point's rule that `at` undoes `position`. The package
// works on positions, so it has to stop there, or it would answer about other points.

import spanjoin { Point, Rule, Span, Spans, Total, TotalTooLong, shortest_gap, spans }
import ./helpers { panics }
import ./inputs { Item, Sketch, items_of }

// Its position leaves out the minutes.
data Time { hour: Int, minute: Int }

Time is Ordered

Time is Point {
  Length = Int
  step = 1
  fn position(self) -> Int { @hour }
  fn at(position: Int) -> Time { Time { hour: position, minute: 0 } }
}

fn time(hour: Int, minute: Int) -> Time { Time { hour, minute } }

test "a point that its position would round is refused" {
  expect panics(() => {
    shifts = spans([0], _ => time(6, 30), _ => time(14, 45))
    outages = spans([0], _ => time(14, 15), _ => time(15, 0))
    shifts.pairs(outages)
  })
}

// A point that can give any position at all. It's sound if that's its value.
data Reading { value: Int, reported: Int }

Reading is Ordered

Reading is Point {
  Length = Reading
  step = sound(1)
  fn position(self) -> Int { @reported }
  fn at(position: Int) -> Reading { sound(position) }
}

fn sound(value: Int) -> Reading { Reading { value, reported: value } }

type Small = Int where -9 <= it <= 9

// One value is reported as another, or if they're equal, nothing is wrong.
data Fault { value: Small, reported: Small }

fn Fault.reading(self, value: Int) -> Reading {
  if value == @value { Reading { value, reported: @reported } } else { sound(value) }
}

fn Fault.affects(self, value: Int) -> Bool { value == @value and value != @reported }

fn read_items(items: [Item], fault: Fault) -> Spans<Reading> {
  spans(items, item => fault.reading(item.start), item => fault.reading(item.end))
}

test "a list is refused just if it has a faulty point" (sketches: List<Sketch>, fault: Fault) {
  items = items_of(sketches, -9, 9)
  expect panics(() => read_items(items, fault))
    == items.any(item => fault.affects(item.start) or fault.affects(item.end))
}

test "a minimum is refused just if it's faulty" (minimum: Small, fault: Fault) {
  none_at_all = read_items([], fault)
  rule: Rule<Reading> = :shares_at_least(fault.reading(minimum.abs()))
  is_faulty = fault.affects(minimum.abs())
  expect panics(() => none_at_all.pairs(none_at_all, rule)) == is_faulty
  expect panics(() => none_at_all.counts(none_at_all, rule)) == is_faulty
  expect panics(() => none_at_all.largest_overlaps(none_at_all, rule)) == is_faulty

  (labels, least) = (List<Int>(), fault.reading(minimum.abs()))
  expect panics(() => none_at_all.totals(none_at_all, labels, least)) == is_faulty
  expect panics(() => none_at_all.totals_by_cause(none_at_all, labels, labels, least)) == is_faulty
}

test "a shortest gap is refused just if it's faulty" (length: Small, fault: Fault) {
  expect panics(() => shortest_gap(fault.reading(length.abs()))) == fault.affects(length.abs())
}

test "a length is exact, unless an end is faulty" (start: Small, end: Small, fault: Fault) {
  span = Span { start: fault.reading(start), end: fault.reading(end) }
  if fault.affects(start) or fault.affects(end) {
    expect panics(() => span.length())
  } else {
    expect span.length() == sound(end - start)
  }
}

// A sound point whose lengths wrap around if they don't fit.
data Level { value: i8 }

Level is Ordered

Level is Point {
  Length = Level
  step = Level { value: 1 }
  fn position(self) -> Int { @value }
  fn at(position: Int) -> Level { Level { value: i8.wrap(position) } }
}

test "a length is exact, unless its type can't hold it" (start: i8, end: i8) {
  span = Span { start: Level { value: start }, end: Level { value: end } }
  if i8.of(Int(end) - Int(start)) is some(value) {
    expect span.length() == Level { value }
  } else {
    expect panics(() => span.length())
  }
}

fn levels(one_end: i8, other_end: i8) -> Spans<Level> {
  (start, end) = (min(one_end, other_end), max(one_end, other_end))
  spans([0], _ => Level { value: start }, _ => Level { value: end })
}

test "a total is exact, unless its type can't hold it" (start: i8, end: i8) {
  all = levels(start, end)
  if i8.of((Int(end) - Int(start)).abs()) is some(value) {
    whole = Level { value }
    expect all.totals(all, [1])
      == [Total { key: 1, whole, covered: whole, uncovered: Level { value: 0 } }]
    expect all.totals_by_cause(all, [1], [2])[0].causes.sum(charge => charge.length.value) == value
  } else {
    expect panics(() => all.totals(all, [1]))
    expect panics(() => all.totals_by_cause(all, [1], [2]))
  }
}

// A point that says how great a length it can hold.
data Floor { number: i8 }

Floor is Ordered

Floor is Point {
  Length = Floor
  step = Floor { number: 1 }
  greatest_position = 127
  fn position(self) -> Int { @number }
  fn at(position: Int) -> Floor { Floor { number: i8(position) } }
}

test "a total that's over a caller's own limit fails, and doesn't panic" {
  lifts = spans([(-1, 0), (0, 127)], lift => Floor.at(lift.0), lift => Floor.at(lift.1))
  expect lifts.totals(lifts, [1, 2]).map(row => row.whole.number) == [1, 127]
  expect lifts.totals(lifts, [1, 1]) fails TotalTooLong { index: 0 }
}

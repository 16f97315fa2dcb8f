// Lengths and totals that a caller's own type of length can't hold.

import spanjoin { Point, Span, Spans, Total, TotalTooLong, spans }
import ../helpers { panics }
import ./types { Floor, Level }

test "a length is exact, unless its type can't hold it" (start: i8, end: i8) {
  span = Span { start: Level { value: start }, end: Level { value: end } }
  if i8.of(Int(end) - Int(start)) is some(value) {
    expect span.length() == Level { value }
  } else {
    expect panics(() => span.length())
  }
}

fn levels(one_end: i8, other_end: i8) -> Spans<Level> {
  (start, end) = (min(one_end, other_end), max(one_end, other_end))
  spans([0], _ => Level { value: start }, _ => Level { value: end })
}

test "a total is exact, unless its type can't hold it" (start: i8, end: i8) {
  all = levels(start, end)
  if i8.of((Int(end) - Int(start)).abs()) is some(value) {
    whole = Level { value }
    expect all.totals(all, [1])
      == [Total { key: 1, whole, covered: whole, uncovered: Level { value: 0 } }]
    expect all.totals_by_cause(all, [1], [2])[0].causes.sum(charge => charge.length.value) == value
  } else {
    expect panics(() => all.totals(all, [1]))
    expect panics(() => all.totals_by_cause(all, [1], [2]))
  }
}

test "a total that's over a caller's own limit fails, and doesn't panic" {
  lifts = spans([(-1, 0), (0, 127)], lift => Floor.at(lift.0), lift => Floor.at(lift.1))
  expect lifts.totals(lifts, [1, 2]).map(row => row.whole.number) == [1, 127]
  expect lifts.totals(lifts, [1, 1]) fails TotalTooLong { index: 0 }
}

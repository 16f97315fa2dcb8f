// The package counts in a point's steps, and gives that count to the type of length as a position.
// That's only right if one step is at position 1 there, so any other type of point is refused.

import runtime
import spanjoin { NegativeGap, Point, Span, Spans, Total, shortest_gap, spans }
import ./helpers { panics }

fn read_spans<P: Point>(ends: [(Int, Int)], point: readonly fn(Int) -> P) -> Spans<P> {
  spans(ends, each => point(each.0), each => point(each.1))
}

const shift: List<(Int, Int)> = [(0, 480)]
const outages: List<(Int, Int)> = [(60, 70), (400, 410)]

// It's its own type of length, but two years are at position -1968.
type Year = distinct Int

Year is Point {
  Length = Year
  step = Year(1)
  fn position(self) -> Int { Int(self) - 1970 }
  fn at(position: Int) -> Year { Year(position + 1970) }
}

test "years that count from 1970 are refused as their own type of length" {
  expect panics(() => {
    read_spans([(2020, 2030)], n => Year(n)).totals(read_spans([(2022, 2025)], n => Year(n)), [1])
  })

  expect panics(() => Span { start: Year(2022), end: Year(2025) }.length())
  expect panics(() => shortest_gap(Year(2)))
}

test "the refusal says what's wrong" {
  expect panics(() => shortest_gap(Year(2)))
  expect runtime.last_stop()?.message
    == "this Point's `step` isn't exactly at position 1 of its `Length`"
}

// The same years, with whole numbers as lengths.
type CountedYear = distinct Int

CountedYear is Point {
  Length = Int
  step = 1
  fn position(self) -> Int { Int(self) - 1970 }
  fn at(position: Int) -> CountedYear { CountedYear(position + 1970) }
}

test "years that count from 1970 can have whole numbers as lengths" {
  left = read_spans([(2020, 2030)], n => CountedYear(n))
  right = read_spans([(2022, 2025)], n => CountedYear(n))
  expect left.totals(right, [1]) == [Total { key: 1, whole: 10, covered: 3, uncovered: 7 }]
  expect left.pairs(right, :shares_at_least(3)).map(pair => pair.shared.length()) == [3]
  expect left.pairs(right, :shares_at_least(4)) == []
}

type Offset = distinct Int

Offset is Point {
  Length = Offset
  step = Offset(1)
  fn position(self) -> Int { Int(self) + 500 }
  fn at(position: Int) -> Offset { Offset(position - 500) }
}

test "points that count from below zero are refused as their own type of length" {
  expect panics(() => {
    read_spans(shift, n => Offset(n)).totals(read_spans(outages, n => Offset(n)), [1])
  })

  expect panics(() => shortest_gap(Offset(each(0, -1))))
}

type Mark = distinct Int

Mark is Point {
  Length = Mark
  step = Mark(1)
  fn position(self) -> Int { Int(self) }
  fn at(position: Int) -> Mark { Mark(position) }
}

test "points that count from zero can be their own type of length" {
  (worked, dark) = (read_spans(shift, n => Mark(n)), read_spans(outages, n => Mark(n)))
  expect worked.totals(dark, [1])
    == [Total { key: 1, whole: Mark(480), covered: Mark(20), uncovered: Mark(460) }]
  expect worked.pairs(dark, :shares_at_least(Mark(5))).size == 2
  expect worked.coverage(dark, shortest_gap(Mark(0)))[0].covered
    == [Span { start: Mark(60), end: Mark(70) }, Span { start: Mark(400), end: Mark(410) }]
  expect shortest_gap(Mark(-1)) fails NegativeGap {}
}

// Its steps are minutes, but a Duration's are microseconds.
type Minute = distinct Int

Minute is Point {
  Length = Duration
  step = 1m
  fn position(self) -> Int { Int(self) }
  fn at(position: Int) -> Minute { Minute(position) }
}

test "points that count minutes are refused if their lengths are Durations" {
  gap = each(none, shortest_gap(15m))
  expect panics(() => {
    read_spans(shift, n => Minute(n)).totals(read_spans(outages, n => Minute(n)), [1], gap: gap)
  })
}

type Microsecond = distinct Int

Microsecond is Point {
  Length = Duration
  step = 1us
  fn position(self) -> Int { Int(self) }
  fn at(position: Int) -> Microsecond { Microsecond(position) }
}

fn after_minutes(count: Int) -> Microsecond { Microsecond(count * 60_000_000) }

test "points that count microseconds can have Durations as lengths" {
  (worked, dark) = (read_spans(shift, after_minutes), read_spans(outages, after_minutes))
  expect worked.totals(dark, [1], gap: each(none, shortest_gap(15m)))
    == [Total { key: 1, whole: 8h, covered: 20m, uncovered: 7h + 40m }]
}

// The package counts in a point's steps, and gives that count to the type of length as a position.
// That's only right if one step is at position 1 there, so any other type of point is refused.

import spanjoin { Point, Span, Spans, shortest_gap, spans }
import ./faulty_points { panics }

fn read_spans<P: Point>(ends: [(Int, Int)], point: readonly fn(Int) -> P) -> Spans<P> {
  spans(ends, each => point(each.0), each => point(each.1))
}

const shift: List<(Int, Int)> = [(0, 480)]
const outages: List<(Int, Int)> = [(60, 70), (400, 410)]

// It's its own type of length, but two years are at position -1968.
type Year = distinct Int

Year is Point {
  Length = Year
  step = Year(1)
  fn position(self) -> Int { Int(self) - 1970 }
  fn at(position: Int) -> Year { Year(position + 1970) }
}

test "years that count from 1970 are refused as their own type of length" {
  expect panics(() => {
    read_spans([(2020, 2030)], n => Year(n)).totals(read_spans([(2022, 2025)], n => Year(n)), [1])
  })

  expect panics(() => Span { start: Year(2022), end: Year(2025) }.length())
  expect panics(() => shortest_gap(Year(2)))
}

type Offset = distinct Int

Offset is Point {
  Length = Offset
  step = Offset(1)
  fn position(self) -> Int { Int(self) + 500 }
  fn at(position: Int) -> Offset { Offset(position - 500) }
}

test "points that count from below zero are refused as their own type of length" {
  expect panics(() => {
    read_spans(shift, n => Offset(n)).totals(read_spans(outages, n => Offset(n)), [1])
  })

  expect panics(() => shortest_gap(Offset(each(0, -1))))
}

// Its steps are minutes, but a Duration's are microseconds.
type Minute = distinct Int

Minute is Point {
  Length = Duration
  step = 1m
  fn position(self) -> Int { Int(self) }
  fn at(position: Int) -> Minute { Minute(position) }
}

test "points that count minutes are refused if their lengths are Durations" {
  gap = each(none, shortest_gap(15m))
  expect panics(() => {
    read_spans(shift, n => Minute(n)).totals(read_spans(outages, n => Minute(n)), [1], gap: gap)
  })
}

// Worked examples of the points that a caller might write. The package counts in a point's steps,
// and gives that count to the type of length as a position. That's only right if one step is at
// position 1 there, so any other type of point is refused.

import runtime
import spanjoin { NegativeGap, Point, Span, Spans, Total, shortest_gap, spans }
import ../helpers { panics }
import ./types { Counted, From1970, FromBelowZero, Minutes, Ones, Own, Timed, value_on }

fn read_spans<P: Point>(ends: [(Int, Int)], point: readonly fn(Int) -> P) -> Spans<P> {
  spans(ends, each => point(each.0), each => point(each.1))
}

const shift: List<(Int, Int)> = [(0, 480)]
const outages: List<(Int, Int)> = [(60, 70), (400, 410)]

fn marker(meters: Int) -> Counted<Ones> { Counted { value: meters } }

test "a caller's own type can be a point" {
  (roads, works) = (read_spans([(0, 900)], marker), read_spans([(700, 950)], marker))
  expect roads.pairs(works, :shares_at_least(200)).map(pair => pair.shared)
    == [Span { start: marker(700), end: marker(900) }]
}

// It's its own type of length, but two years are at position -1968.
fn year(number: Int) -> Own<From1970> { Own<From1970>(number) }

test "years that count from 1970 are refused as their own type of length" {
  expect panics(() => read_spans([(2020, 2030)], year)
    .totals(read_spans([(2022, 2025)], year), [1]))
  expect panics(() => Span { start: year(2022), end: year(2025) }.length())
  expect panics(() => shortest_gap(year(2)))
}

test "the refusal says what's wrong" {
  expect panics(() => shortest_gap(year(2)))
  expect runtime.last_stop()?.message
    == "this Point's `step` isn't exactly at position 1 of its `Length`"
}

fn counted_year(number: Int) -> Counted<From1970> { Counted { value: number } }

test "years that count from 1970 can have whole numbers as lengths" {
  left = read_spans([(2020, 2030)], counted_year)
  right = read_spans([(2022, 2025)], counted_year)
  expect left.totals(right, [1]) == [Total { key: 1, whole: 10, covered: 3, uncovered: 7 }]
  expect left.pairs(right, :shares_at_least(3)).map(pair => pair.shared.length()) == [3]
  expect left.pairs(right, :shares_at_least(4)) == []
}

fn offset(number: Int) -> Own<FromBelowZero> { Own<FromBelowZero>(number) }

test "points that count from below zero are refused as their own type of length" {
  expect panics(() => read_spans(shift, offset).totals(read_spans(outages, offset), [1]))
  expect panics(() => shortest_gap(offset(each(0, -1))))
}

fn mark(number: Int) -> Own<Ones> { Own<Ones>(number) }

test "points that count from zero can be their own type of length" {
  (worked, dark) = (read_spans(shift, mark), read_spans(outages, mark))
  expect worked.totals(dark, [1])
    == [Total { key: 1, whole: mark(480), covered: mark(20), uncovered: mark(460) }]
  expect worked.pairs(dark, :shares_at_least(mark(5))).size == 2
  expect worked.coverage(dark, shortest_gap(mark(0)))[0].covered
    == [Span { start: mark(60), end: mark(70) }, Span { start: mark(400), end: mark(410) }]
  expect shortest_gap(mark(-1)) fails NegativeGap {}
}

// Its steps are minutes, but a Duration's are microseconds.
fn in_minutes(minutes: Int) -> Timed<Minutes> { Timed { value: value_on<Minutes>(minutes) } }

test "points that count minutes are refused if their lengths are Durations" {
  gap = each(none, shortest_gap(15m))
  expect panics(() => {
    read_spans(shift, in_minutes).totals(read_spans(outages, in_minutes), [1], gap: gap)
  })
}

fn in_microseconds(minutes: Int) -> Timed<Ones> { Timed { value: value_on<Minutes>(minutes) } }

test "points that count microseconds can have Durations as lengths" {
  (worked, dark) = (read_spans(shift, in_microseconds), read_spans(outages, in_microseconds))
  expect worked.totals(dark, [1], gap: each(none, shortest_gap(15m)))
    == [Total { key: 1, whole: 8h, covered: 20m, uncovered: 7h + 40m }]
}

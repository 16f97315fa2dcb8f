import spanjoin { BackwardSpan, Span, grouped_spans, spans }
import time { Date }
import ./helpers { greatest, least, panics, span }

test "the first item that ends before it starts is refused" {
  items = [(1, 2), (3, 3), (5, 4), (9, 0)]
  expect spans(items[..2], item => item.0, item => item.1) succeeds
  expect spans(items, item => item.0, item => item.1) fails BackwardSpan { index: 2 }
  expect grouped_spans(items, item => item.0, item => item.1, _ => "a") fails BackwardSpan {
    index: 2,
  }
}

test "a length is in the unit that suits the points" {
  expect Span { start: -2, end: 5 }.length() == 7
  expect Span { start: 10s, end: 1m }.length() == 50s
  expect Span { start: Moment.epoch() - 1h, end: Moment.epoch() + 30m }.length() == 90m

  start = Date { year: 2028, month: 2, day: 27 }
  expect Span { start, end: Date { year: 2028, month: 3, day: 1 } }.length() == 3
}

test "the longest span of moments has an exact length" {
  earliest = Moment.checked_from_micros(-(1 << 59)) else panic("it's in range")
  latest = Moment.checked_from_micros(1 << 59) else panic("it's in range")
  always = spans([0], _ => earliest, _ => latest)
  expect always.pairs(always).map(pair => pair.shared.length().micros()) == [1 << 60]
}

test "a length that's too great for an Int panics, and one that just fits doesn't" {
  expect span(0, greatest).length() == greatest
  expect panics(() => span(-1, greatest).length())
  expect panics(() => span(least, greatest).length())
}

test "a length that's too great for a Duration panics, and one that just fits doesn't" {
  longest = Duration.checked_from_micros(1 << 60) else panic("it's in range")
  expect Span { start: 0s, end: longest }.length() == longest
  expect panics(() => Span { start: -1us, end: longest }.length())
  expect panics(() => Span { start: -longest, end: longest }.length())
}

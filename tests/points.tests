// Every call, with each type of point but Int, which the other files use. The model's numbers are
// turned into points by std's own arithmetic, so a slip in `position` or `at` can't cancel out.

import spanjoin { Coverage, Pair, Point, Rule, Span, grouped_spans, shortest_gap, spans }
import time { Date }
import ./helpers { microseconds }
import ./inputs { Item, Sketch, items_of }
import ./model { plain_counts, plain_coverage, plain_largest, plain_pairs }

fn span_of<P: Point>(span: Span<Int>, point: fn(Int) -> P) -> Span<P> {
  Span { start: point(span.start), end: point(span.end) }
}

fn pair_of<P: Point>(pair: Pair<Int>, point: fn(Int) -> P) -> Pair<P> {
  Pair { left: pair.left, right: pair.right, shared: span_of(pair.shared, point) }
}

// `longest` is the greatest minimum or shortest gap to try.
pub fn agrees_with_model<P: Point>(
  lefts: [Item],
  rights: [Item],
  longest: Int,
  point: readonly fn(Int) -> P,
  length: fn(Int) -> P.Length,
) {
  left = grouped_spans(lefts, item => point(item.start), item => point(item.end), site_of)
  right = grouped_spans(rights, item => point(item.start), item => point(item.end), site_of)

  var rules: List<(Rule<Int>, Rule<P.Length>)> = [
    (:overlaps, :overlaps),
    (:contains, :contains),
    (:within, :within),
  ]
  for minimum in [0, 1, 2, 7, longest] {
    rules.push((:shares_at_least(minimum), :shares_at_least(length(minimum))))
  }

  for (plain_rule, rule) in rules {
    for touching in [false, true] {
      expect left.pairs(right, rule, touching)
        == plain_pairs(lefts, rights, plain_rule, touching).map(pair => pair_of(pair, point))
      expect left.counts(right, rule, touching) == plain_counts(lefts, rights, plain_rule, touching)

      largest = plain_largest(lefts, rights, plain_rule, touching)
      expect left.largest_overlaps(right, rule, touching)
        == largest.map(found => found.map(pair => pair_of(pair, point)))
    }
  }

  expect left.coverage(right) == left.coverage(right, shortest_gap(length(0)))
  for shortest in [0, 1, 2, 3, 7, longest] {
    expect left.coverage(right, shortest_gap(length(shortest))) == lefts.map(item => {
      Coverage { covered, uncovered } = plain_coverage(item, rights, shortest)
      Coverage {
        covered: covered.map(piece => span_of(piece, point)),
        uncovered: uncovered.map(piece => span_of(piece, point)),
      }
    })
  }
}

fn site_of(item: Item) -> Text { "site {item.group}" }

test "moments agree with the model" (lefts: List<Sketch>, rights: List<Sketch>) {
  (earliest, latest) = (-(1 << 59), 1 << 59)
  agrees_with_model<Moment>(
    items_of(lefts, earliest, latest),
    items_of(rights, earliest, latest),
    latest - earliest,
    count => Moment.epoch() + microseconds(count),
    microseconds,
  )
}

test "durations agree with the model" (lefts: List<Sketch>, rights: List<Sketch>) {
  (least, greatest) = (-(1 << 60), 1 << 60)
  agrees_with_model<Duration>(
    items_of(lefts, least, greatest),
    items_of(rights, least, greatest),
    greatest,
    microseconds,
    microseconds,
  )
}

pub fn days_after_1970(days: Int) -> Date {
  Date { year: 1970, month: 1, day: 1 }.plus_days(days) else panic("there's no such day")
}

test "dates agree with the model" (lefts: List<Sketch>, rights: List<Sketch>) {
  (first, last) = (-719_528, 2_932_896)
  expect days_after_1970(first) == Date { year: 0, month: 1, day: 1 }
  expect days_after_1970(last) == Date { year: 9999, month: 12, day: 31 }
  agrees_with_model<Date>(
    items_of(lefts, first, last),
    items_of(rights, first, last),
    last - first,
    days_after_1970,
    days => days,
  )
}

// A caller's own type of point, whose lengths are in meters.
data Marker { meters: Int }

Marker is Ordered

Marker is Point {
  Length = Int
  step = 1
  fn position(self) -> Int { @meters }
  fn at(position: Int) -> Marker { Marker { meters: position } }
}

test "a caller's own type can be a point" {
  roads = spans([(0, 900)], road => Marker { meters: road.0 }, road => Marker { meters: road.1 })
  works = spans([(700, 950)], work => Marker { meters: work.0 }, work => Marker { meters: work.1 })
  expect roads.pairs(works, :shares_at_least(200)).map(pair => pair.shared)
    == [Span { start: Marker { meters: 700 }, end: Marker { meters: 900 } }]
}

test "a caller's own type agrees with the model" (lefts: List<Sketch>, rights: List<Sketch>) {
  agrees_with_model<Marker>(
    items_of(lefts),
    items_of(rights),
    Int.max_value(),
    meters => Marker { meters },
    meters => meters,
  )
}

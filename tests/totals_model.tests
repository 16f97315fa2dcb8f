// Compares the totals with the model's, for each type of point.

import random
import spanjoin { Charge, Point, SplitTotal, Total, TotalTooLong, grouped_spans, shortest_gap }
import time { Date }
import ./helpers { microseconds }
import ./inputs { Inputs, Item, Labeled, inputs_of, long_lists, small_spans }
import ./model { plain_rows }
import ./points { days_after_1970 }

// `longest` is the greatest length that the type can hold.
pub fn agrees_with_model<P: Point>(
  inputs: Inputs,
  longest: Int,
  point: readonly fn(Int) -> P,
  length: readonly fn(Int) -> P.Length,
) {
  gaps: List<Int?> = [none, 0, 2, 3, 7, longest]
  for shortest in gaps { agrees_with_gap<P>(inputs, shortest, longest, point, length) }
}

fn agrees_with_gap<P: Point>(
  inputs: Inputs,
  shortest: Int?,
  longest: Int,
  point: readonly fn(Int) -> P,
  length: readonly fn(Int) -> P.Length,
) {
  Inputs { lefts, rights, keys, causes } = inputs
  left = grouped_spans(lefts, item => point(item.start), item => point(item.end), group_of)
  right = grouped_spans(rights, item => point(item.start), item => point(item.end), group_of)
  gap = shortest.map(steps => shortest_gap(length(steps)))
  all = plain_rows(lefts, rights, keys, causes, shortest else 0)

  for minimum in [0, 1, 2, 7, longest] {
    rows = all.filter(row => row.covered >= minimum)
    if rows.first_where(row => row.whole > longest) is some(unfit) {
      first = keys.find(unfit.key)
      expect left.totals(right, keys, length(minimum), gap) fails TotalTooLong { index }
        and index == first
      expect left.totals_by_cause(right, keys, causes, length(minimum), gap) fails TotalTooLong {
        index: named,
      } and named == first

      continue
    }

    expect left.totals(right, keys, length(minimum), gap) == rows.map(row => Total {
      key: row.key,
      whole: length(Int(row.whole)),
      covered: length(Int(row.covered)),
      uncovered: length(Int(row.uncovered)),
    })

    expect left.totals_by_cause(right, keys, causes, length(minimum), gap)
      == rows.map(row => SplitTotal {
        key: row.key,
        whole: length(Int(row.whole)),
        covered: length(Int(row.covered)),
        uncovered: length(Int(row.uncovered)),
        causes: row.causes.map(each => Charge {
          cause: each.cause,
          length: length(Int(each.length)),
        }),
      })
  }
}

fn group_of(item: Item) -> Int { item.group }

fn ints_agree(inputs: Inputs) {
  agrees_with_model<Int>(inputs, Int.max_value(), position => position, steps => steps)
}

test "any two small spans of one key total as the model says" {
  all = small_spans()
  for first in all {
    for second in all {
      for right in all {
        ints_agree(Inputs { lefts: [first, second], rights: [right], keys: [0, 0], causes: [0] })
      }
    }
  }
}

test "any two small spans of different causes are charged as the model says" {
  all = small_spans()
  keys = List<Int>.filled_by(all.size, index => index)
  for first in all {
    for second in all {
      ints_agree(Inputs { lefts: all, rights: [first, second], keys, causes: [7, 3] })
    }
  }
}

test "short lists total as the model says" (lefts: List<Labeled>, rights: List<Labeled>) {
  ints_agree(inputs_of(lefts, rights, -9, 9))
  ints_agree(inputs_of(lefts, rights))
}

test "long lists total as the model says" {
  (seed, key_count, cause_count) = (u64(each(0..3)), each(1, 3, 50), each(1, 3, 50))
  (lefts, rights) = long_lists(seed)
  var rng = random.new(seed)
  keys = lefts.map(_ => rng.below(key_count))
  ints_agree(Inputs { lefts, rights, keys, causes: rights.map(_ => rng.below(cause_count)) })
}

test "moments total as the model says" (lefts: List<Labeled>, rights: List<Labeled>) {
  inputs = inputs_of(lefts, rights, -(1 << 59), 1 << 59)
  agrees_with_model<Moment>(inputs, 1 << 60, n => Moment.epoch() + microseconds(n), microseconds)
}

test "durations total as the model says" (lefts: List<Labeled>, rights: List<Labeled>) {
  inputs = inputs_of(lefts, rights, -(1 << 60), 1 << 60)
  agrees_with_model<Duration>(inputs, 1 << 60, microseconds, microseconds)
}

test "dates total as the model says" (lefts: List<Labeled>, rights: List<Labeled>) {
  inputs = inputs_of(lefts, rights, -719_528, 2_932_896)
  agrees_with_model<Date>(inputs, Int.max_value(), days_after_1970, days => days)
}

// A caller's own point, which reaches much further than its built-in length does.
data Tick { micros: Int }

Tick is Ordered

Tick is Point {
  Length = Duration
  step = 1us
  fn position(self) -> Int { @micros }
  fn at(position: Int) -> Tick { Tick { micros: position } }
}

test "a caller's own points total as the model says" (lefts: List<Labeled>, rights: List<Labeled>) {
  inputs = inputs_of(lefts, rights)
  agrees_with_model<Tick>(inputs, 1 << 60, micros => Tick { micros }, microseconds)
}

// Every call against the slow model, with each built-in type of point.

import random
import time { Date }
import ./compare { coverage_agrees, every_call_agrees, joins_agree, totals_agree }
import ./helpers { greatest, microseconds }
import ./inputs { Inputs, Item, Labeled, inputs_of, long_lists, small_spans }

fn same(number: Int) -> Int { number }

fn ints_join_and_cover(lefts: [Item], rights: [Item]) {
  joins_agree<Int>(lefts, rights, greatest, same, same)
  coverage_agrees<Int>(lefts, rights, greatest, same, same)
}

fn ints_total(inputs: Inputs) { totals_agree<Int>(inputs, greatest, same, same) }

test "all the small spans join and cover as the model says" {
  ints_join_and_cover(small_spans(), small_spans())
}

test "any two small spans join and cover as the model says" {
  all = small_spans()
  for first in all {
    for second in all { ints_join_and_cover(all, [first, second]) }
  }
}

test "long lists join and cover as the model says" {
  (lefts, rights) = long_lists(u64(each(0..10)))
  ints_join_and_cover(lefts, rights)
}

test "any two small spans of one key total as the model says" {
  all = small_spans()
  for first in all {
    for second in all {
      for right in all {
        ints_total(Inputs { lefts: [first, second], rights: [right], keys: [0, 0], causes: [0] })
      }
    }
  }
}

test "any two small spans of different causes are charged as the model says" {
  all = small_spans()
  keys = List<Int>.filled_by(all.size, index => index)
  for first in all {
    for second in all {
      ints_total(Inputs { lefts: all, rights: [first, second], keys, causes: [7, 3] })
    }
  }
}

test "long lists total as the model says" {
  (seed, key_count, cause_count) = (u64(each(0..3)), each(1, 3, 50), each(1, 3, 50))
  (lefts, rights) = long_lists(seed)
  var rng = random.new(seed)
  keys = lefts.map(_ => rng.below(key_count))
  ints_total(Inputs { lefts, rights, keys, causes: rights.map(_ => rng.below(cause_count)) })
}

test "short lists of Ints agree with the model" (lefts: List<Labeled>, rights: List<Labeled>) {
  every_call_agrees<Int>(inputs_of(lefts, rights), greatest, same, same)

  // Here every total fits, so every row is compared.
  ints_total(inputs_of(lefts, rights, -9, 9))
}

// The next three make their points by std's own arithmetic, so that a slip in `position` or `at`
// can't cancel out.

test "moments agree with the model" (lefts: List<Labeled>, rights: List<Labeled>) {
  inputs = inputs_of(lefts, rights, -(1 << 59), 1 << 59)
  every_call_agrees<Moment>(inputs, 1 << 60, n => Moment.epoch() + microseconds(n), microseconds)
}

test "durations agree with the model" (lefts: List<Labeled>, rights: List<Labeled>) {
  inputs = inputs_of(lefts, rights, -(1 << 60), 1 << 60)
  every_call_agrees<Duration>(inputs, 1 << 60, microseconds, microseconds)
}

fn days_after_1970(days: Int) -> Date {
  Date { year: 1970, month: 1, day: 1 }.plus_days(days) else panic("there's no such day")
}

test "dates agree with the model" (lefts: List<Labeled>, rights: List<Labeled>) {
  (first, last) = (-719_528, 2_932_896)
  expect days_after_1970(first) == Date { year: 0, month: 1, day: 1 }
  expect days_after_1970(last) == Date { year: 9999, month: 12, day: 31 }

  inputs = inputs_of(lefts, rights, first, last)
  joins_agree<Date>(inputs.lefts, inputs.rights, last - first, days_after_1970, same)
  coverage_agrees<Date>(inputs.lefts, inputs.rights, last - first, days_after_1970, same)
  totals_agree<Date>(inputs, greatest, days_after_1970, same)
}

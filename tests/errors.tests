// What each error says, and which ones each call can fail with. When a call fails is tested beside
// that call.

import spanjoin {
  BackwardSpan, NegativeGap, NegativeMinimum, Rule, Spans, TotalTooLong, WrongCauseCount,
  WrongKeyCount,
}
import ./inputs { Sketch, item, items_of, read_items }

test "each error says what's wrong" {
  expect "{BackwardSpan { index: 2 }}" == "the item at index 2 ends before it starts"
  expect "{NegativeGap {}}" == "the shortest gap is negative"
  expect "{WrongKeyCount { keys: 3, items: 4 }}"
    == "the number of keys is 3, but the number of left items is 4"
  expect "{WrongCauseCount { causes: 2, items: 3 }}"
    == "the number of causes is 2, but the number of right items is 3"
  expect "{TotalTooLong { index: 2 }}"
    == "the total for the key at index 2 is too long for its type"
}

type Negative = Int where it < 0

fn is_refused<R, E: Shown>(call: fn() -> R fails E) -> Bool {
  _ = call() catch problem { return "{problem}" == "the minimum length is negative" }
  false
}

// The joins' minimum is of shared time and the totals' is of covered time, but one error serves
// both, so its words have to suit every call that can fail with it.
test "every call reports a negative minimum in the same words" (
  sketches: List<Sketch>,
  negative: Negative,
) {
  minimum = each(-1, Int(negative))
  items = if each(true, false) { [] } else { items_of(sketches) }
  (all, labels) = (read_items(items), items.map(item => item.start))
  rule: Rule<Int> = :shares_at_least(minimum)
  expect is_refused(() => all.pairs(all, rule))
  expect is_refused(() => all.counts(all, rule))
  expect is_refused(() => all.largest_overlaps(all, rule))
  expect is_refused(() => all.totals(all, labels, minimum))
  expect is_refused(() => all.totals_by_cause(all, labels, labels, minimum))
}

// These lists of failures would stop compiling if a call gained one.
fn listed_coverage(all: Spans<Int, Int>) -> Size fails nothing { all.coverage(all).size }

fn listed_totals(all: Spans<Int, Int>) -> Size
    fails WrongKeyCount | NegativeMinimum | TotalTooLong {
  all.totals(all, [1]).size
}

fn listed_split(all: Spans<Int, Int>) -> Size
    fails WrongKeyCount | WrongCauseCount | NegativeMinimum | TotalTooLong {
  all.totals_by_cause(all, [1], [1]).size
}

test "a caller who gives no shortest gap has no new failure to handle" {
  all = read_items([item(0, 480)])
  expect [listed_coverage(all), listed_totals(all), listed_split(all)] == [1, 1, 1]
}

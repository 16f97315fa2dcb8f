// The joins' minimum is of shared time and the totals' is of covered time, but one error serves
// both, so its words have to suit every call that can fail with it.

import spanjoin { Rule }
import ./inputs { Sketch, items_of, read_items }

type Negative = Int where it < 0

fn is_refused<R, E: Shown>(call: fn() -> R fails E) -> Bool {
  _ = call() catch problem { return "{problem}" == "the minimum length is negative" }
  false
}

test "every call reports a negative minimum in the same words" (
  sketches: List<Sketch>,
  minimum: Negative,
) {
  items = if each(true, false) { [] } else { items_of(sketches) }
  (all, labels) = (read_items(items), items.map(item => item.start))
  rule: Rule<Int> = :shares_at_least(minimum)
  expect is_refused(() => all.pairs(all, rule))
  expect is_refused(() => all.counts(all, rule))
  expect is_refused(() => all.largest_overlaps(all, rule))
  expect is_refused(() => all.totals(all, labels, minimum))
  expect is_refused(() => all.totals_by_cause(all, labels, labels, minimum))
}

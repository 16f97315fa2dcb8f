// A generic function's claims are proved for the types that it's called with. This file is only
// here to make those calls, with each type of point that the package supports.

import time { Date }
import ./spanjoin { Point, Rule, Span, grouped_spans, spans }

pub data Item<P: Point, Group> { start: P, end: P, group: Group }

pub data Inputs<P: Point, Group> {
  lefts: List<Item<P, Group>>,
  rights: List<Item<P, Group>>,
  rule: Rule<P.Length>,
  touching: Bool,
  span: Span<P>,
}

fn make_calls<P: Point, Group: Key + Copy>(inputs: Inputs<P, Group>) {
  _ = spans(inputs.lefts, item => item.start, item => item.end)
  left = grouped_spans(inputs.lefts, item => item.start, item => item.end, item => item.group)
  right = grouped_spans(inputs.rights, item => item.start, item => item.end, item => item.group)
  _ = left.coverage(right)
  _ = left.pairs(right, inputs.rule, inputs.touching)
  _ = left.counts(right, inputs.rule, inputs.touching)
  _ = left.largest_overlaps(right, inputs.rule, inputs.touching)
  _ = inputs.span.length()
}

pub fn with_ints(inputs: Inputs<Int, ()>) { make_calls(inputs) }
pub fn with_moments(inputs: Inputs<Moment, Text>) { make_calls(inputs) }
pub fn with_durations(inputs: Inputs<Duration, Int>) { make_calls(inputs) }
pub fn with_dates(inputs: Inputs<Date, Text>) { make_calls(inputs) }

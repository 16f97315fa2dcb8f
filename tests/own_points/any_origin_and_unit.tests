// A caller's own points, with several origins, units and types of length. Each states its step
// truly, so it has to get the right lengths or be refused. The right ones are worked out from the
// points' values, and not from their positions.

import spanjoin { Point, Rule, Span, grouped_spans, shortest_gap, spans }
import ../compare { every_call_agrees }
import ../helpers { greatest, microseconds, panics }
import ../inputs { Labeled, inputs_of }
import ./types {
  Counted, From1970, FromBelowZero, Ones, Own, Scale, Sixties, SixtiesFromBelowZero, Timed,
  value_on,
}

// How many steps the points go from the origin. With two groups, no total is over four times this.
const reach = 1000

// `point` and `length` make those from a value.
fn is_right_or_refused<S: Scale, P: Point>(
  lefts: [Labeled],
  rights: [Labeled],
  is_sound: Bool,
  point: readonly fn(Int) -> P,
  length: readonly fn(Int) -> P.Length,
) {
  inputs = inputs_of(lefts, rights, -reach, reach)
  all = (inputs.lefts + inputs.rights).map(item => Span {
    start: point(value_on<S>(item.start)),
    end: point(value_on<S>(item.end)),
  })

  if not is_sound {
    expect panics(() => spans(all, span => span.start, span => span.end)) == not all.is_empty()
    expect panics(() => grouped_spans(all, span => span.end, span => span.start, _ => 1))
      == not all.is_empty()
    if all.first() is some(span) { expect panics(() => span.length()) }
    return
  }

  for index, item in inputs.lefts {
    expect all[index].length() == length(value_on<S>(item.end) - value_on<S>(item.start))
  }

  every_call_agrees<P>(
    inputs,
    4 * reach,
    steps => point(value_on<S>(steps)),
    steps => length(steps * S.unit),
  )
}

fn try_scale<S: Scale>(lefts: [Labeled], rights: [Labeled]) {
  (starts_at_zero, counts_ones) = (S.origin == 0, S.unit == 1)
  is_right_or_refused<S, Own<S>>(
    lefts,
    rights,
    starts_at_zero,
    value => Own<S>(value),
    value => Own<S>(value),
  )
  is_right_or_refused<S, Counted<S>>(lefts, rights, counts_ones, value => Counted { value }, n => n)
  is_right_or_refused<S, Timed<S>>(
    lefts,
    rights,
    counts_ones,
    value => Timed { value },
    microseconds,
  )
}

test "any origin and unit give the right lengths or a refusal" (
  lefts: List<Labeled>,
  rights: List<Labeled>,
) {
  try_scale<Ones>(lefts, rights)
  try_scale<Sixties>(lefts, rights)
  try_scale<From1970>(lefts, rights)
  try_scale<FromBelowZero>(lefts, rights)
  try_scale<SixtiesFromBelowZero>(lefts, rights)
}

type Steps = Int where -2000 <= it <= 2000

// The lists are empty, so the length is the only point that each call is given.
fn is_refused_as_length<S: Scale>(steps: Steps) {
  nothing_at_all = spans(List<Own<S>>(), point => point, point => point)
  (labels, length) = (List<Int>(), Own<S>(value_on<S>(steps)))
  rule: Rule<Own<S>> = :shares_at_least(length)
  expect panics(() => shortest_gap(length))
  expect panics(() => nothing_at_all.pairs(nothing_at_all, rule))
  expect panics(() => nothing_at_all.counts(nothing_at_all, rule))
  expect panics(() => nothing_at_all.largest_overlaps(nothing_at_all, rule))
  expect panics(() => nothing_at_all.totals(nothing_at_all, labels, length))
  expect panics(() => nothing_at_all.totals_by_cause(nothing_at_all, labels, labels, length))
}

test "a length whose zero isn't at position 0 is refused, and never called negative" (
  steps: Steps,
) {
  is_refused_as_length<From1970>(steps)
  is_refused_as_length<FromBelowZero>(steps)
  is_refused_as_length<SixtiesFromBelowZero>(steps)
}

test "points that reach the ends of Int agree with the model" (
  lefts: List<Labeled>,
  rights: List<Labeled>,
) {
  inputs = inputs_of(lefts, rights)
  every_call_agrees<Counted<Ones>>(inputs, greatest, value => Counted { value }, steps => steps)

  // These points reach much further than their lengths do.
  every_call_agrees<Timed<Ones>>(inputs, 1 << 60, value => Timed { value }, microseconds)
}

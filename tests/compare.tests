// Compares each call's answers with the model's, for any type of point. The model only knows Ints,
// so `point` and `length` turn its numbers into that type's points and lengths.

import spanjoin {
  Charge, Coverage, Pair, Point, Rule, Span, Spans, SplitTotal, Total, TotalTooLong, grouped_spans,
  shortest_gap,
}
import ./inputs { Inputs, Item }
import ./model { plain_counts, plain_coverage, plain_largest, plain_pairs, plain_rows }

// `longest` is the greatest length that the type can hold, or at least that a total can reach.
pub fn every_call_agrees<P: Point>(
  inputs: Inputs,
  longest: Int,
  point: readonly fn(Int) -> P,
  length: readonly fn(Int) -> P.Length,
) {
  joins_agree<P>(inputs.lefts, inputs.rights, longest, point, length)
  coverage_agrees<P>(inputs.lefts, inputs.rights, longest, point, length)
  totals_agree<P>(inputs, longest, point, length)
}

// `longest` is the greatest minimum to try.
pub fn joins_agree<P: Point>(
  lefts: [Item],
  rights: [Item],
  longest: Int,
  point: readonly fn(Int) -> P,
  length: readonly fn(Int) -> P.Length,
) {
  (left, right) = (read_points(lefts, point), read_points(rights, point))

  var rules: List<(Rule<Int>, Rule<P.Length>)> = [
    (:overlaps, :overlaps),
    (:contains, :contains),
    (:within, :within),
  ]
  for minimum in [0, 1, 2, 7, longest] {
    rules.push((:shares_at_least(minimum), :shares_at_least(length(minimum))))
  }

  for (plain_rule, rule) in rules {
    for touching in [false, true] {
      expect left.pairs(right, rule, touching)
        == plain_pairs(lefts, rights, plain_rule, touching).map(pair => pair_of(pair, point))
      expect left.counts(right, rule, touching) == plain_counts(lefts, rights, plain_rule, touching)

      largest = plain_largest(lefts, rights, plain_rule, touching)
      expect left.largest_overlaps(right, rule, touching)
        == largest.map(found => found.map(pair => pair_of(pair, point)))
    }
  }
}

// `longest` is the greatest shortest gap to try.
pub fn coverage_agrees<P: Point>(
  lefts: [Item],
  rights: [Item],
  longest: Int,
  point: readonly fn(Int) -> P,
  length: readonly fn(Int) -> P.Length,
) {
  (left, right) = (read_points(lefts, point), read_points(rights, point))
  expect left.coverage(right) == left.coverage(right, shortest_gap(length(0)))
  for shortest in [0, 1, 2, 3, 7, longest] {
    found = left.coverage(right, shortest_gap(length(shortest)))
    expect found == lefts.map(item => {
      Coverage { covered, uncovered } = plain_coverage(item, rights, shortest)
      Coverage {
        covered: covered.map(piece => span_of(piece, point)),
        uncovered: uncovered.map(piece => span_of(piece, point)),
      }
    })

    for index, item in lefts {
      rebuilds_span(found[index], point(item.start), point(item.end))
    }
  }
}

// Laid end to end, the pieces give back the span.
fn rebuilds_span<P: Point>(pieces: Coverage<P>, start: P, end: P) {
  var reached = start
  for piece in (pieces.covered + pieces.uncovered).sorted_by(each => each.start) {
    expect piece.start == reached and piece.end > reached
    reached = piece.end
  }

  expect reached == end
}

// `longest` is the greatest length that the type can hold.
pub fn totals_agree<P: Point>(
  inputs: Inputs,
  longest: Int,
  point: readonly fn(Int) -> P,
  length: readonly fn(Int) -> P.Length,
) {
  gaps: List<Int?> = [none, 0, 2, 3, 7, longest]
  for shortest in gaps {
    totals_agree_with_gap<P>(inputs, shortest, longest, point, length)
  }
}

fn totals_agree_with_gap<P: Point>(
  inputs: Inputs,
  shortest: Int?,
  longest: Int,
  point: readonly fn(Int) -> P,
  length: readonly fn(Int) -> P.Length,
) {
  Inputs { lefts, rights, keys, causes } = inputs
  (left, right) = (read_points(lefts, point), read_points(rights, point))
  gap = shortest.map(steps => shortest_gap(length(steps)))
  all = plain_rows(lefts, rights, keys, causes, shortest else 0)

  for minimum in [0, 1, 2, 7, longest] {
    rows = all.filter(row => row.covered >= minimum)
    if rows.first_where(row => row.whole > longest) is some(unfit) {
      first = keys.find(unfit.key)
      expect left.totals(right, keys, length(minimum), gap) fails TotalTooLong { index }
        and index == first
      expect left.totals_by_cause(right, keys, causes, length(minimum), gap) fails TotalTooLong {
        index: named,
      } and named == first

      continue
    }

    expect left.totals(right, keys, length(minimum), gap) == rows.map(row => Total {
      key: row.key,
      whole: length(Int(row.whole)),
      covered: length(Int(row.covered)),
      uncovered: length(Int(row.uncovered)),
    })

    expect left.totals_by_cause(right, keys, causes, length(minimum), gap)
      == rows.map(row => SplitTotal {
        key: row.key,
        whole: length(Int(row.whole)),
        covered: length(Int(row.covered)),
        uncovered: length(Int(row.uncovered)),
        causes: row.causes.map(each => Charge {
          cause: each.cause,
          length: length(Int(each.length)),
        }),
      })
  }
}

fn read_points<P: Point>(items: [Item], point: readonly fn(Int) -> P) -> Spans<P, Text> {
  grouped_spans(
    items,
    item => point(item.start),
    item => point(item.end),
    item => "site {item.group}",
  )
}

fn span_of<P: Point>(span: Span<Int>, point: fn(Int) -> P) -> Span<P> {
  Span { start: point(span.start), end: point(span.end) }
}

fn pair_of<P: Point>(pair: Pair<Int>, point: fn(Int) -> P) -> Pair<P> {
  Pair { left: pair.left, right: pair.right, shared: span_of(pair.shared, point) }
}

// A slow version that checks every combination. It's written from the specification, and must not
// call the package's algorithms.

import spanjoin { Charge, Coverage, Pair, Rule, Span }
import ./inputs { Item }

pub fn plain_pairs(
  lefts: [Item],
  rights: [Item],
  rule: Rule<Int>,
  touching: Bool,
) -> List<Pair<Int>> {
  var pairs = List<Pair<Int>>()
  for left, a in lefts {
    for right, b in rights {
      shared = Span { start: max(a.start, b.start), end: min(a.end, b.end) }
      if a.group != b.group or shared.end < shared.start { continue }
      if (a.end == b.start or b.end == a.start) and not touching { continue }

      follows_rule = match rule {
        :overlaps => true
        :contains => shared == Span { start: b.start, end: b.end }
        :within => shared == Span { start: a.start, end: a.end }
        :shares_at_least(minimum) => exact_length(shared) >= minimum
      }

      if follows_rule { pairs.push(Pair { left, right, shared }) }
    }
  }

  pairs
}

pub fn plain_counts(lefts: [Item], rights: [Item], rule: Rule<Int>, touching: Bool) -> List<Int> {
  var counts = List.filled(lefts.size, 0)
  for pair in plain_pairs(lefts, rights, rule, touching) { counts[pair.left] += 1 }
  counts
}

pub fn plain_largest(
  lefts: [Item],
  rights: [Item],
  rule: Rule<Int>,
  touching: Bool,
) -> List<Pair<Int>?> {
  var largest = List<Pair<Int>?>.filled(lefts.size, none)
  for pair in plain_pairs(lefts, rights, rule, touching) {
    if largest[pair.left] is some(best) and exact_length(best.shared) >= exact_length(pair.shared) {
      continue
    }

    largest[pair.left] = pair
  }

  largest
}

// Cuts the span at every start and end, asks every right item about each part, and joins
// neighboring parts that got the same answer.
pub fn plain_coverage(left: Item, rights: [Item], shortest: Int = 0) -> Coverage<Int> {
  var cuts: List<Int> = [left.start, left.end]
  for right in rights { cuts.extend([right.start, right.end]) }
  cuts.retain(at => left.start <= at <= left.end)
  cuts.sort()
  cuts.dedup()

  var pieces = Coverage<Int> {}
  for i in 1..cuts.size {
    (start, end) = (cuts[i - 1], cuts[i])
    is_covered = rights.any(right => right.group == left.group and right.start <= start < right.end)
      or short_gap_at(rights, left.group, start, shortest) is not none
    edit kind = if is_covered { pieces.covered } else { pieces.uncovered }
    if edit kind.last() is some(last) and last.end == start {
      last.end = end
    } else {
      kind.push(Span { start, end })
    }
  }

  pieces
}

// The gap that a position is in, if it's in one that's shorter than `shortest`.
fn short_gap_at(rights: [Item], group: Int, position: Int, shortest: Int) -> Span<Int>? {
  if not including(rights, group, position).is_empty() { return none }

  outages = rights.filter(right => right.group == group and right.start != right.end)
  gap = Span {
    start: try outages.map(outage => outage.end).filter(end => end <= position).max(),
    end: try outages.map(outage => outage.start).filter(start => start > position).min(),
  }

  if exact_length(gap) < shortest { gap } else { none }
}

// A row of totals, with lengths that can't overflow.
pub data Row {
  key: Int,
  whole: i128 = 0,
  covered: i128 = 0,
  uncovered: i128 = 0,
  causes: List<Charge<Int, i128>>,
}

// Cuts each group at every start and end, and asks every item about each part.
pub fn plain_rows(
  lefts: [Item],
  rights: [Item],
  keys: [Int],
  causes: [Int],
  shortest: Int = 0,
) -> List<Row> {
  var cuts = List<Int>(), groups = List<Int>(), rows = List<Row>()
  for each in lefts + rights {
    cuts.push_unique(each.start)
    cuts.push_unique(each.end)
    groups.push_unique(each.group)
  }

  cuts.sort()

  var uncharged = List<Charge<Int, i128>>()
  for cause in causes { uncharged.push_unique(Charge { cause, length: 0 }) }
  for key in keys { rows.push_unique(Row { key, causes: uncharged }) }

  for group in groups {
    for i in 1..cuts.size {
      length = exact_length(Span { start: cuts[i - 1], end: cuts[i] })
      present = including(lefts, group, cuts[i - 1]).map(index => keys[index])

      // A short gap is covered, and charged, as the last step before it is.
      gap = short_gap_at(rights, group, cuts[i - 1], shortest)
      covering = including(rights, group, gap.map(each => each.start - 1) else cuts[i - 1])
      for edit row in rows {
        if not present.has(row.key) { continue }

        row.whole += length
        if covering.min_by(index => (rights[index].start, index)) is some(first) {
          row.covered += length
          for edit charge in row.causes {
            if charge.cause == causes[first] { charge.length += length }
          }
        } else {
          row.uncovered += length
        }
      }
    }
  }

  // The sort is stable, so causes of equal length stay in order of first appearance.
  for edit row in rows {
    row.causes.retain(charge => charge.length > 0)
    row.causes.sort_by(charge => -charge.length)
  }

  rows
}

// The indexes of the items of a group that include a position.
fn including(items: [Item], group: Int, position: Int) -> List<Int> {
  var found = List<Int>()
  for index, each in items {
    if each.group == group and each.start <= position < each.end { found.push(index) }
  }

  found
}

fn exact_length(span: Span<Int>) -> i128 { i128(span.end) - i128(span.start) }

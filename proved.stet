// A generic function's claims are proved for the types that it's called with. This file makes
// those calls, with each type of point that the package supports, and has the claims that compare
// one call with another. The lemmas behind those are in proofs/.

part proofs/comparisons

import time { Date }
import ./core/counting { one_for_each }
import ./spanjoin {
  Coverage, NegativeMinimum, Pair, Point, Rule, ShortestGap, Span, Spans, SplitTotal, Total,
  gap_steps, grouped_spans, shortest_gap, spans,
}

pub data Item<P: Point, Group> { start: P, end: P, group: Group }

pub data Inputs<P: Point, Group> {
  lefts: List<Item<P, Group>>,
  rights: List<Item<P, Group>>,
  rule: Rule<P.Length>,
  touching: Bool,
  span: Span<P>,
  keys: List<Text>,
  causes: List<Int>,
  minimum: P.Length?,
  length: P.Length,
  gap: ShortestGap<P.Length>?,
  other_gap: ShortestGap<P.Length>?,
}

fn make_calls<P: Point, Group: Key + Copy>(inputs: Inputs<P, Group>) {
  _ = spans(inputs.lefts, item => item.start, item => item.end)
  left = grouped_spans(inputs.lefts, item => item.start, item => item.end, item => item.group)
  right = grouped_spans(inputs.rights, item => item.start, item => item.end, item => item.group)
  _ = shortest_gap(inputs.length)
  _ = left.coverage(right, inputs.gap)
  _ = join_three_ways(left, right, inputs.rule, inputs.touching)
  _ = join_by_default(left, right)
  _ = total_and_cut(left, right, inputs.keys, inputs.minimum, inputs.gap)
  _ = total_by_default(left, right, inputs.keys, inputs.causes)
  _ = left.totals_by_cause(right, inputs.keys, inputs.causes, inputs.minimum, inputs.gap)
  _ = cut_around_gap(left, right, inputs.gap, inputs.span)
  _ = total_with_two_gaps(left, right, inputs.keys, inputs.minimum, inputs.gap, inputs.other_gap)
  _ = cut_without_gaps(left, right)
  _ = total_without_gaps(left, right, inputs.keys, inputs.causes, inputs.minimum)
  _ = inputs.span.length()
  _ = round_trip(inputs.span.start)
  _ = greatest<P>()
}

// The other claims are about positions, so they only mean what they seem to if these hold.
fn round_trip<P: Point>(point: P) -> P {
  claim never panics
  claim result == point
  claim every other: P { (point < other) == (point.position() < other.position()) }

  P.at(point.position())
}

// A total fails if it's over `greatest_position`, so that has to be just what the type can hold.
fn greatest<P: Point>() -> P {
  claim never panics
  claim every other: P { other <= result }

  P.at(P.greatest_position)
}

data Answers<P: Point> { pairs: List<Pair<P>>, counts: List<Int>, largest: List<Pair<P>?> }

// An item's count and its largest overlap agree with its pairs. These claims only compare the
// answers, so they'd hold even if the rules for matching were written down wrongly.
fn join_three_ways<P: Point, Group: Key + Copy>(
  left: Spans<P, Group>,
  right: Spans<P, Group>,
  rule: Rule<P.Length>,
  touching: Bool,
) -> Answers<P> fails NegativeMinimum {
  claim if succeeds {
    every i, count in result.counts { count == result.pairs.count(pair => pair.left == i) }
  }

  claim if succeeds {
    every i, found in result.largest {
      if found is some(best) { best.left == i and result.pairs.has(best) }
    }
  }

  claim if succeeds {
    every pair in result.pairs {
      pair.left < result.counts.size
        and result.largest.get(pair.left) is some(some(best))
        and (best.shared.steps(), pair.right) >= (pair.shared.steps(), best.right)
    }
  }

  pairs = left.pairs(right, rule, touching)
  counts = left.counts(right, rule, touching)
  prove every i, count in counts { count == pairs.count(pair => pair.left == i) } by {
    are_matches =
      range_list(0, right.item_count()).map(j => left.matches(i, right, j, rule, touching))
    one_pair_for_each(pairs, i, are_matches)
  }

  Answers { pairs, counts, largest: left.largest_overlaps(right, rule, touching) }
}

// The calls' own claims hold for any arguments, so they don't say what leaving one out means. It
// means that spans have to overlap, and that those which only touch don't match.
fn join_by_default<P: Point, Group: Key + Copy>(
  left: Spans<P, Group>,
  right: Spans<P, Group>,
) -> Answers<P> {
  claim succeeds
    and result.pairs == left.pairs(right, :overlaps, touching: false)
    and result.counts == left.counts(right, :overlaps, touching: false)
    and result.largest == left.largest_overlaps(right, :overlaps, touching: false)

  Answers {
    pairs: left.pairs(right),
    counts: left.counts(right),
    largest: left.largest_overlaps(right),
  }
}

// A row's lengths agree with the pieces that `coverage` gives its items.
fn total_and_cut<P: Point, Group: Key + Copy>(
  left: Spans<P, Group>,
  right: Spans<P, Group>,
  keys: [Text],
  minimum: P.Length?,
  gap: ShortestGap<P.Length>?,
) -> (List<Total<Text, P.Length>>, List<Coverage<P>>) {
  claim if succeeds {
    every row in result.0 {
      row.covered.position() == time_in(result.1.map(each => each.covered), left, keys, row.key)
        and row.uncovered.position()
          == time_in(result.1.map(each => each.uncovered), left, keys, row.key)
    }
  }

  rows = left.totals(right, keys, minimum, gap)
  pieces = left.coverage(right, gap)
  spec shortest = gap_steps(gap)
  spec covered = pieces.map(each => each.covered)
  spec uncovered = pieces.map(each => each.uncovered)
  prove every key in keys {
    left.covered_time_with_gaps(keys, key, right, shortest) == time_in(covered, left, keys, key)
      and left.whole_time(keys, key)
        == left.covered_time_with_gaps(keys, key, right, shortest)
          + time_in(uncovered, left, keys, key)
  } by {
    pieces_add_up(left, right, keys, key, covered, uncovered, shortest)
  }

  (rows, pieces)
}

// The time that's in any of a key's pieces, counting it once in each group. `pieces` has a list for
// each item.
spec fn time_in<P: Point, Group: Key>(
  pieces: [List<Span<P>>],
  left: Spans<P, Group>,
  keys: [Text],
  key: Text,
) -> Int {
  left.time_where(keys, key, (group, position) => is_in(pieces, left, keys, key, group, position))
}

spec fn is_in<P: Point, Group: Key>(
  pieces: [List<Span<P>>],
  left: Spans<P, Group>,
  keys: [Text],
  key: Text,
  group: Group,
  position: Int,
) -> Bool {
  any index in 0..min(pieces.size, keys.size) {
    keys[index] == key
      and left.includes(index, group, position)
      and pieces[index].count(piece => piece.holds(position)) > 0
  }
}

// With the minimum left out, nobody is missing from the answer.
fn total_by_default<P: Point, Group: Key + Copy>(
  left: Spans<P, Group>,
  right: Spans<P, Group>,
  keys: [Text],
  causes: [Int],
) -> (List<Total<Text, P.Length>>, List<SplitTotal<Text, Int, P.Length>>) {
  claim never (fails NegativeMinimum)
  claim if succeeds {
    every key in keys {
      any row in result.0 { row.key == key }
    }
  }

  claim if succeeds {
    result.1.map(row => spanjoin.without_causes(row)) == result.0
  }

  (left.totals(right, keys), left.totals_by_cause(right, keys, causes))
}

// These claims only speak of what's really covered, so they'd catch a slip in `counts_as_covered`.
// `span` is any span at all.
fn cut_around_gap<P: Point, Group: Key + Copy>(
  left: Spans<P, Group>,
  right: Spans<P, Group>,
  gap: ShortestGap<P.Length>?,
  span: Span<P>,
) -> List<Coverage<P>> {
  claim every index, pieces in result {
    every group: Group {
      every position: Int {
        if left.includes(index, group, position) {
          is_lost = pieces.covered.count(piece => piece.holds(position)) > 0
          if right.covers(group, position) {
            is_lost
          } else if span.holds(position) and right.has_gap(group, span) {
            is_lost == (span.steps() < gap_steps(gap))
          } else if is_lost {
            right.covers_either_side(group, position)
          } else {
            true
          }
        }
      }
    }
  }

  prove every group: Group {
    every position: Int {
      is_lost = right.counts_as_covered(group, position, gap_steps(gap))
      right.covers(group, position)
        or ((not is_lost or right.covers_either_side(group, position))
          and if span.holds(position) and right.has_gap(group, span) {
            is_lost == (span.steps() < gap_steps(gap))
          })
    }
  } by {
    spanjoin.only_gaps_count(right, group, position, span, gap_steps(gap))
  }

  left.coverage(right, gap)
}

// A greater shortest gap loses no row, never makes covered time less, and changes no whole.
fn total_with_two_gaps<P: Point, Group: Key + Copy>(
  left: Spans<P, Group>,
  right: Spans<P, Group>,
  keys: [Text],
  minimum: P.Length?,
  lesser: ShortestGap<P.Length>?,
  greater: ShortestGap<P.Length>?,
) -> (List<Total<Text, P.Length>>, List<Total<Text, P.Length>>) {
  claim if succeeds and gap_steps(lesser) <= gap_steps(greater) {
    every row in result.0 {
      any other in result.1 {
        other.key == row.key and other.whole == row.whole and other.covered >= row.covered
      }
    }
  }

  prove every key in keys {
    if gap_steps(lesser) <= gap_steps(greater) {
      left.covered_time_with_gaps(keys, key, right, gap_steps(lesser))
        <= left.covered_time_with_gaps(keys, key, right, gap_steps(greater))
    }
  } by {
    spanjoin.covered_time_grows(left, right, keys, key, gap_steps(lesser), gap_steps(greater))
  }

  (left.totals(right, keys, minimum, lesser), left.totals(right, keys, minimum, greater))
}

// With the shortest gap left out, time is only covered, or charged, if an item really covers it.

fn cut_without_gaps<P: Point, Group: Key + Copy>(
  left: Spans<P, Group>,
  right: Spans<P, Group>,
) -> List<Coverage<P>> {
  claim every index, pieces in result {
    every group: Group {
      every position: Int {
        if left.includes(index, group, position) {
          pieces.covered.count(piece => piece.holds(position)) == Int(right.covers(group, position))
        }
      }
    }
  }

  left.coverage(right)
}

fn total_without_gaps<P: Point, Group: Key + Copy>(
  left: Spans<P, Group>,
  right: Spans<P, Group>,
  keys: [Text],
  causes: [Int],
  minimum: P.Length?,
) -> (List<Total<Text, P.Length>>, List<SplitTotal<Text, Int, P.Length>>) {
  claim if succeeds {
    every row in result.0 {
      row.covered.position() == left.covered_time(keys, row.key, right)
    }
  }

  claim if succeeds {
    every row in result.1 {
      left.are_charges_of(row.causes, keys, row.key, right, causes)
    }
  }

  claim every key in keys {
    left.covered_time(keys, key, right)
      == left.time_where(keys, key, (group, position) => right.covers(group, position))
  }

  claim every key in keys {
    every cause in causes {
      left.charged_time(keys, key, right, causes, cause) == left.time_where(
        keys,
        key,
        (group, position) => right.blames(causes, cause, group, position),
      )
    }
  } by {
    spanjoin.no_gap_is_charged(left, right, keys, key, causes, cause)
  }

  (left.totals(right, keys, minimum), left.totals_by_cause(right, keys, causes, minimum))
}

// The claim on `length()` is in positions, and lets it panic. These say that it returns whenever
// the answer fits, and give that answer in std's own arithmetic.

pub fn length_of_ints(span: Span<Int>) -> Int {
  require Int.min_value() <= span.end - span.start <= Int.max_value()
  claim never panics
  claim result == span.end - span.start

  span.length()
}

pub fn length_of_durations(span: Span<Duration>) -> Duration {
  require -(1 << 60) <= span.end.micros() - span.start.micros() <= 1 << 60
  claim never panics
  claim result == span.end - span.start

  span.length()
}

pub fn length_of_moments(span: Span<Moment>) -> Duration {
  claim never panics
  claim result == span.end - span.start

  span.length()
}

pub fn length_of_dates(span: Span<Date>) -> Int {
  claim never panics
  claim span.start.plus_days(result) == span.end

  span.length()
}

pub fn with_ints(inputs: Inputs<Int, ()>) { make_calls(inputs) }
pub fn with_moments(inputs: Inputs<Moment, Text>) { make_calls(inputs) }
pub fn with_durations(inputs: Inputs<Duration, Int>) { make_calls(inputs) }
pub fn with_dates(inputs: Inputs<Date, Text>) { make_calls(inputs) }

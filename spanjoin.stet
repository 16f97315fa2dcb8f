// Joins two lists of spans by overlap, containment or a minimum shared length, reports the parts of
// each span that nothing covered, and totals the time that was covered.
//
// This file has the calls, with their claims and their types. parts/ has the rest of the module.

pub module

part parts/convert, parts/definitions, parts/errors
part proofs/gaps, proofs/totals

import ./core/cover
import ./core/gaps { bridged_segments }
import ./core/join
import ./core/largest
import ./core/measure
import ./core/rule as rules { Criteria }
import ./core/span { checked_position, length_of }
import ./core/split { Ledger, Share }
import ./core/stretch { Stretch, have_same_ends, stretches }
import ./core/summary
import ./core/sums { Sum, first_indexes }
import ./core/timeline { Timeline }

pub trait Point = span.Point
pub type Span<P: Point> = span.Span<P>
pub type Rule<Length> = rules.Rule<Length>
pub type Coverage<P: Point> = cover.Coverage<P>

// The span and the group of each item of a list, in the list's order. Make one with `spans` or
// `grouped_spans`. Results refer to an item by its index in that list.
pub type Spans<P: Point, Group = ()> { spans: List<Span<P>>, groups: List<Group> }
  where groups.size == spans.size
  claim every each in @spans { each.start.position() <= each.end.position() }

// A gap between right items that's shorter than this counts as covered. Make one with
// `shortest_gap`. It's checked there, so that the calls which take one can't fail because of it.
pub type ShortestGap<Length: Point> { length: Length }
  claim @length.position() >= 0

// Two items that match, by their indexes in the left and right lists, and all that their spans
// have in common. That's an instant if they only touch, or if one of them is an instant.
pub data Pair<P: Point> { left: Size, right: Size, shared: Span<P> }

// The time that a key's spans take up, the part of it that's covered, and the rest.
pub data Total<K, Length> { key: K, whole: Length, covered: Length, uncovered: Length }

// A Total whose covered time is split by cause.
pub data SplitTotal<K, Cause, Length> {
  key: K,
  whole: Length,
  covered: Length,
  uncovered: Length,
  causes: List<Charge<Cause, Length>>,
}

// The part of a row's covered time that's charged to one cause. It's never zero.
pub data Charge<Cause, Length> { cause: Cause, length: Length }

// Reads the spans of items that have no groups. The items can be in any order.
pub fn spans<Item, P: Point>(items: [Item], start: fn(Item) -> P, end: fn(Item) -> P) -> Spans<P>
    fails BackwardSpan {
  claim never panics
  claim terminates
  claim fails == items.any(item => end(item) < start(item))
  claim if succeeds {
    result.spans == items.map(item => Span { start: start(item), end: end(item) })
  }

  claim if fails BackwardSpan { index } {
    items.find_where(item => end(item) < start(item)) == index
  }

  grouped_spans(items, start, end, _ => ())
}

// Reads the spans of items that can only match or cover others of an equal group.
pub fn grouped_spans<Item, P: Point, Group: Key + Copy>(
  items: [Item],
  start: fn(Item) -> P,
  end: fn(Item) -> P,
  group: fn(Item) -> Group,
) -> Spans<P, Group> fails BackwardSpan {
  claim never panics
  claim terminates
  claim fails == items.any(item => end(item) < start(item))
  claim if succeeds {
    result.spans == items.map(item => Span { start: start(item), end: end(item) })
  }

  claim if succeeds { result.groups == items.map(group) }
  claim if fails BackwardSpan { index } {
    items.find_where(item => end(item) < start(item)) == index
  }

  all = items.map(item => Span { start: start(item), end: end(item) })
  backward = all.find_where(each => checked_position(each.end) < checked_position(each.start))
  if backward is some(index) { fail BackwardSpan { index } }

  Spans { spans: all, groups: items.map(group) }
}

// The shortest gap that stays uncovered, for `coverage` and the totals. A gap runs from one stretch
// of a group's covered time to the next, and is measured whole, wherever a left item starts or
// ends.
pub fn shortest_gap<Length: Point>(length: Length) -> ShortestGap<Length> fails NegativeGap {
  claim never panics
  claim terminates
  claim fails == (length.position() < 0)
  claim if succeeds { gap_steps(result) == length.position() }

  if checked_position(length) < 0 { fail NegativeGap {} }
  ShortestGap { length }
}

// Returns every pair of an item of this list and one of `right` that match, in order of left index
// and then right index. Spans that only touch don't match unless `touching` is true.
pub fn Spans.pairs<P: Point, Group: Key + Copy>(
  self,
  right: Spans<P, Group>,
  rule: Rule<P.Length> = :overlaps,
  touching: Bool = false,
) -> List<Pair<P>> fails NegativeMinimum {
  claim never panics
  claim terminates
  claim fails == (rule is :shares_at_least(minimum) and minimum.position() < 0)

  // Every pair is a match, and has all that its spans share.
  claim if succeeds {
    every each in result {
      @matches(each.left, right, each.right, rule, touching) and @has_shared_stretch(each, right)
    }
  }

  // Every match is a pair.
  claim if succeeds {
    every i in 0..@spans.size {
      every j in 0..right.spans.size {
        if @matches(i, right, j, rule, touching) {
          any each in result { each.left == i and each.right == j }
        }
      }
    }
  }

  // The pairs are in order, and none is listed twice.
  claim if succeeds {
    every j in 0..result.size {
      every i in 0..j {
        (result[i].left, result[i].right) < (result[j].left, result[j].right)
      }
    }
  }

  // Whatever the rule, nobody is paired across groups, or across a gap, or for a mere touch that
  // the caller didn't ask about.
  claim if succeeds {
    every each in result {
      (a, b) = (@spans[each.left], right.spans[each.right])
      @groups[each.left] == right.groups[each.right]
        and if touching {
          a.start <= b.end and b.start <= a.end
        } else {
          a.start < b.end and b.start < a.end
        }
    }
  }

  wanted = convert_rule(rule, touching)
  (lefts, rights) = line_up(self, right)
  join.links(lefts, rights, wanted).map(link => pair(lefts, rights, link.left, link.right))
}

// Returns the number of pairs that each item of this list is in. It doesn't build or visit the
// pairs, so it's no slower when there are many.
pub fn Spans.counts<P: Point, Group: Key + Copy>(
  self,
  right: Spans<P, Group>,
  rule: Rule<P.Length> = :overlaps,
  touching: Bool = false,
) -> List<Int> fails NegativeMinimum {
  claim never panics
  claim terminates
  claim fails == (rule is :shares_at_least(minimum) and minimum.position() < 0)

  // Each item's count is the number of its matches.
  claim if succeeds {
    result.size == @spans.size and every i, count in result {
      count == range_list(0, right.spans.size).count(j => @matches(i, right, j, rule, touching))
    }
  }

  wanted = convert_rule(rule, touching)
  (lefts, rights) = line_up(self, right)
  summary.counts(lefts, rights, wanted)
}

// Returns the pair with the longest shared stretch that each item of this list is in, or none if it
// has no match. Of pairs that tie, it gives the one with the lowest right index. Like `counts`, it
// doesn't visit the pairs.
pub fn Spans.largest_overlaps<P: Point, Group: Key + Copy>(
  self,
  right: Spans<P, Group>,
  rule: Rule<P.Length> = :overlaps,
  touching: Bool = false,
) -> List<Pair<P>?> fails NegativeMinimum {
  claim never panics
  claim terminates
  claim fails == (rule is :shares_at_least(minimum) and minimum.position() < 0)
  claim if succeeds { result.size == @spans.size }

  // What an item gets is one of its own matches, with all that their spans share.
  claim if succeeds {
    every i, found in result {
      if found is some(best) {
        best.left == i
          and @matches(i, right, best.right, rule, touching)
          and @has_shared_stretch(best, right)
      }
    }
  }

  // An item that has a match gets one, and no other shares more, or as much with a lower index.
  claim if succeeds {
    every i, found in result {
      every j in 0..right.spans.size {
        if @matches(i, right, j, rule, touching) {
          (a, b) = (@spans[i], right.spans[j])
          length =
            min(a.end.position(), b.end.position()) - max(a.start.position(), b.start.position())
          found is some(best)
            and (best.shared.steps() > length
              or (best.shared.steps() == length and best.right <= j))
        }
      }
    }
  }

  wanted = convert_rule(rule, touching)
  (lefts, rights) = line_up(self, right)
  winners = largest.overlaps(lefts, rights, wanted)
  List.filled_by(
    lefts.size,
    left => winners[left].map(winner => pair<P>(lefts, rights, left, winner.index)),
  )
}

// Cuts each item of this list into the pieces that some item of `right` in its group covers, and
// the remainders that none does. A gap that's shorter than `gap` counts as covered.
pub fn Spans.coverage<P: Point, Group: Key + Copy>(
  self,
  right: Spans<P, Group>,
  gap: ShortestGap<P.Length>? = none,
) -> List<Coverage<P>> {
  claim never panics
  claim terminates
  claim result.size == @spans.size

  // Each position in an item's span is in exactly one piece, which is a covered one if and only if
  // that position counts as covered. No piece reaches outside the span.
  claim every index, pieces in result {
    every position: Int {
      is_inside = @spans[index].holds(position)
      is_covered = right.counts_as_covered(@groups[index], position, gap_steps(gap))
      pieces.covered.count(piece => piece.holds(position)) == Int(is_inside and is_covered)
        and pieces.uncovered.count(piece => piece.holds(position))
          == Int(is_inside and not is_covered)
    }
  }

  // The pieces are in order, none is empty, and none could be joined to another of its kind.
  claim every pieces in result {
    cover.are_apart(pieces.covered) and cover.are_apart(pieces.uncovered)
  }

  (lefts, rights) = line_up(self, right)
  cover.coverage<P>(lefts, rights, convert_gap(gap))
}

// Returns a row for each different key, in order of first appearance. `keys` has one for each item
// of this list. Within a group, time counts once for a key, however many items on either side
// include it, and then the groups are added up. Rows with less than `minimum` covered are left out.
// A gap that's shorter than `gap` counts as covered, also toward the minimum.
pub fn Spans.totals<P: Point, Group: Key + Copy, K: Key + Copy>(
  self,
  right: Spans<P, Group>,
  keys: [K],
  minimum: P.Length? = none,
  gap: ShortestGap<P.Length>? = none,
) -> List<Total<K, P.Length>> fails WrongKeyCount | NegativeMinimum | TotalTooLong {
  claim never panics
  claim terminates
  claim (fails WrongKeyCount) == (keys.size != @spans.size)
  claim (fails NegativeMinimum) == (keys.size == @spans.size and steps_in(minimum) < 0)
  claim if fails TotalTooLong { index } {
    keys.get(index) is some(key)
      and @covered_time_with_gaps(keys, key, right, gap_steps(gap)) >= steps_in(minimum)
      and @whole_time(keys, key) > P.Length.greatest_position
  }

  // Every row is for a key that meets the minimum, and has that key's lengths.
  claim if succeeds {
    every row in result {
      keys.has(row.key)
        and row.whole.position() == @whole_time(keys, row.key)
        and row.covered.position() == @covered_time_with_gaps(keys, row.key, right, gap_steps(gap))
        and row.covered.position() >= steps_in(minimum)
        and row.covered.position() + row.uncovered.position() == row.whole.position()
        and row.uncovered.position() >= 0
    }
  }

  // Every key that meets the minimum has a row.
  claim if succeeds {
    every key in keys {
      if @covered_time_with_gaps(keys, key, right, gap_steps(gap)) >= steps_in(minimum) {
        any row in result { row.key == key }
      }
    }
  }

  // The rows are in order of first appearance, and no key has two.
  claim if succeeds {
    every j in 0..result.size {
      every i in 0..j {
        first_index(keys, result[i].key) < first_index(keys, result[j].key)
      }
    }
  }

  check_key_count(keys.size, @spans.size)
  Setup { lefts, rights, firsts, covering, least } = set_up_totals(self, right, keys, minimum, gap)
  found = sums.by_key(lefts, firsts, covering, least)
  proof same_totals(self, right, lefts, rights, keys, firsts, covering.segments, gap_steps(gap))
  found.map(sum => total<K, P.Length>(sum, keys))
}

// Returns the rows that `totals` does, each with its covered time split by cause. `causes` has one
// for each item of `right`. Time that several items cover is charged to the one that started first,
// and a tie goes to the lowest index. A row's causes come longest first, and then in order of first
// appearance in `causes`. A gap that counts as covered is charged as the time just before it is.
pub fn Spans.totals_by_cause<P: Point, Group: Key + Copy, K: Key + Copy, Cause: Key + Copy>(
  self,
  right: Spans<P, Group>,
  keys: [K],
  causes: [Cause],
  minimum: P.Length? = none,
  gap: ShortestGap<P.Length>? = none,
) -> List<SplitTotal<K, Cause, P.Length>>
    fails WrongKeyCount | WrongCauseCount | NegativeMinimum | TotalTooLong {
  claim never panics
  claim terminates
  claim (fails WrongKeyCount) == (keys.size != @spans.size)
  claim (fails WrongCauseCount) == (keys.size == @spans.size and causes.size != right.spans.size)

  // Asking for causes changes nothing else.
  claim if succeeds {
    result.map(row => without_causes(row)) == @totals(right, keys, minimum, gap)
  }

  claim if fails NegativeMinimum { @totals(right, keys, minimum, gap) fails NegativeMinimum }
  claim if fails TotalTooLong { index } {
    @totals(right, keys, minimum, gap) fails TotalTooLong { index: same } and same == index
  }

  // A row's causes add up to exactly its covered time.
  claim if succeeds {
    every row in result {
      row.causes.sum(charge => charge.length.position()) == row.covered.position()
    }
  }

  claim if succeeds {
    every row in result {
      @are_charges_of_with_gaps(row.causes, keys, row.key, right, causes, gap_steps(gap))
    }
  }

  check_key_count(keys.size, @spans.size)
  if causes.size != right.spans.size {
    fail WrongCauseCount { causes: causes.size, items: right.spans.size }
  }

  Setup { lefts, rights, firsts, covering, least } = set_up_totals(self, right, keys, minimum, gap)
  ledger = Ledger(covering, first_indexes(causes))
  found = sums.by_key(lefts, firsts, ledger.cover, least)

  var rows = List<SplitTotal<K, Cause, P.Length>>()
  for done, sum in found {
    invariant rows.size == done
    invariant every index, row in rows {
      found[index].whole <= P.Length.greatest_position
        and is_total_of(without_causes(row), found[index], keys)
    }

    Total { key, whole, covered, uncovered } = total<K, P.Length>(sum, keys)
    shares = ledger.shares(sum.segments)
    proof measure.counted_once(
      sum.segments,
      lefts,
      firsts,
      sum.key,
      at => timeline.hold(ledger.cover.segments, at),
    )
    charged = charges<Cause, P.Length>(shares, causes)
    prove @are_charges_of_with_gaps(charged, keys, key, right, causes, gap_steps(gap)) by {
      same_charges(self, right, lefts, rights, keys, firsts, causes, ledger, sum, gap_steps(gap))
      prove every index, cause in causes {
        first_index(causes, cause) == ledger.cause_of_item[index]
      }
    }

    rows.push(SplitTotal { key, whole, covered, uncovered, causes: charged })
  }

  rows
}

// Joins two lists of spans by overlap, containment or a minimum shared length, reports the parts of
// each span that nothing covered, and totals the time that was covered.

pub module

part proofs/gaps, proofs/totals

import ./core/cover
import ./core/gaps { bridged_pieces }
import ./core/join
import ./core/largest
import ./core/measure
import ./core/rule as rules { Criteria }
import ./core/span { checked_position, length_of }
import ./core/split { Ledger, Share }
import ./core/stretch { Stretch, have_same_ends, stretches }
import ./core/summary
import ./core/sums { Sum, first_indexes }
import ./core/timeline { Timeline }

pub trait Point = span.Point
pub type Span<P: Point> = span.Span<P>
pub type Rule<Length> = rules.Rule<Length>
pub type Coverage<P: Point> = cover.Coverage<P>

// The span and the group of each item of a list, in the list's order. Make one with `spans` or
// `grouped_spans`. Results refer to an item by its index in that list.
pub type Spans<P: Point, Group = ()> { spans: List<Span<P>>, groups: List<Group> }
  where groups.size == spans.size
  claim every each in @spans { each.start.position() <= each.end.position() }

// A gap between right items that's shorter than this counts as covered. Make one with
// `shortest_gap`. It's checked there, so that the calls which take one can't fail because of it.
pub type ShortestGap<Length: Point> { length: Length }
  claim @length.position() >= 0

// The item at this index ends before it starts.
pub data BackwardSpan { index: Size }

BackwardSpan is Shown {
  fn text(self) -> Text { "the item at index {@index} ends before it starts" }
}

// `:shares_at_least` or a call for totals was given a minimum below zero. It's refused since it
// could be meant to match spans across a gap, which no rule does.
pub data NegativeMinimum {}

NegativeMinimum is Shown {
  fn text(self) -> Text { "the minimum length is negative" }
}

// `shortest_gap` was given a length below zero.
pub data NegativeGap {}

NegativeGap is Shown {
  fn text(self) -> Text { "the shortest gap is negative" }
}

// There has to be one key for each left item.
pub data WrongKeyCount { keys: Size, items: Size }

WrongKeyCount is Shown {
  fn text(self) -> Text {
    "the number of keys is {@keys}, but the number of left items is {@items}"
  }
}

// There has to be one cause for each right item.
pub data WrongCauseCount { causes: Size, items: Size }

WrongCauseCount is Shown {
  fn text(self) -> Text {
    "the number of causes is {@causes}, but the number of right items is {@items}"
  }
}

// A length doesn't fit its type, in the row whose key first appears at this index of the left list.
pub data TotalTooLong { index: Size }

TotalTooLong is Shown {
  fn text(self) -> Text {
    "the total for the key at index {@index} is too long for its type"
  }
}

// Two items that match, by their indexes in the left and right lists, and all that their spans
// have in common. That's an instant if they only touch, or if one of them is an instant.
pub data Pair<P: Point> { left: Size, right: Size, shared: Span<P> }

// The time that a key's spans take up, the part of it that's covered, and the rest.
pub data Total<K, Length> { key: K, whole: Length, covered: Length, uncovered: Length }

// A Total whose covered time is split by cause.
pub data SplitTotal<K, Cause, Length> {
  key: K,
  whole: Length,
  covered: Length,
  uncovered: Length,
  causes: List<Charge<Cause, Length>>,
}

// The part of a row's covered time that's charged to one cause. It's never zero.
pub data Charge<Cause, Length> { cause: Cause, length: Length }

// Reads the spans of items that have no groups. The items can be in any order.
pub fn spans<Item, P: Point>(items: [Item], start: fn(Item) -> P, end: fn(Item) -> P) -> Spans<P>
    fails BackwardSpan {
  claim never panics
  claim terminates
  claim fails == items.any(item => end(item) < start(item))
  claim if succeeds {
    result.spans == items.map(item => Span { start: start(item), end: end(item) })
  }

  claim if fails BackwardSpan { index } {
    items.find_where(item => end(item) < start(item)) == index
  }

  grouped_spans(items, start, end, _ => ())
}

// Reads the spans of items that can only match or cover others of an equal group.
pub fn grouped_spans<Item, P: Point, Group: Key + Copy>(
  items: [Item],
  start: fn(Item) -> P,
  end: fn(Item) -> P,
  group: fn(Item) -> Group,
) -> Spans<P, Group> fails BackwardSpan {
  claim never panics
  claim terminates
  claim fails == items.any(item => end(item) < start(item))
  claim if succeeds {
    result.spans == items.map(item => Span { start: start(item), end: end(item) })
  }

  claim if succeeds { result.groups == items.map(group) }
  claim if fails BackwardSpan { index } {
    items.find_where(item => end(item) < start(item)) == index
  }

  all = items.map(item => Span { start: start(item), end: end(item) })
  backward = all.find_where(each => checked_position(each.end) < checked_position(each.start))
  if backward is some(index) { fail BackwardSpan { index } }

  Spans { spans: all, groups: items.map(group) }
}

// The shortest gap that stays uncovered, for `coverage` and the totals. A gap runs from one stretch
// of a group's covered time to the next, and is measured whole, wherever a left item starts or
// ends.
pub fn shortest_gap<Length: Point>(length: Length) -> ShortestGap<Length> fails NegativeGap {
  claim never panics
  claim terminates
  claim fails == (length.position() < 0)
  claim if succeeds { gap_steps(result) == length.position() }

  if checked_position(length) < 0 { fail NegativeGap {} }
  ShortestGap { length }
}

// Returns every pair of an item of this list and one of `right` that match, in order of left index
// and then right index. Spans that only touch don't match unless `touching` is true.
pub fn Spans.pairs<P: Point, Group: Key + Copy>(
  self,
  right: Spans<P, Group>,
  rule: Rule<P.Length> = :overlaps,
  touching: Bool = false,
) -> List<Pair<P>> fails NegativeMinimum {
  claim never panics
  claim terminates
  claim fails == (rule is :shares_at_least(minimum) and minimum.position() < 0)

  // Every pair is a match, and has all that its spans share.
  claim if succeeds {
    every each in result {
      @matches(each.left, right, each.right, rule, touching) and @has_shared_stretch(each, right)
    }
  }

  // Every match is a pair.
  claim if succeeds {
    every i in 0..@spans.size {
      every j in 0..right.spans.size {
        if @matches(i, right, j, rule, touching) {
          any each in result { each.left == i and each.right == j }
        }
      }
    }
  }

  // The pairs are in order, and none is listed twice.
  claim if succeeds {
    every j in 0..result.size {
      every i in 0..j {
        (result[i].left, result[i].right) < (result[j].left, result[j].right)
      }
    }
  }

  // Whatever the rule, nobody is paired across groups, or across a gap, or for a mere touch that
  // the caller didn't ask about.
  claim if succeeds {
    every each in result {
      (a, b) = (@spans[each.left], right.spans[each.right])
      @groups[each.left] == right.groups[each.right]
        and if touching {
          a.start <= b.end and b.start <= a.end
        } else {
          a.start < b.end and b.start < a.end
        }
    }
  }

  wanted = criteria(rule, touching)
  (lefts, rights) = line_up(self, right)
  join.links(lefts, rights, wanted).map(link => pair(lefts, rights, link.left, link.right))
}

// Returns the number of pairs that each item of this list is in. It doesn't build or visit the
// pairs, so it's no slower when there are many.
pub fn Spans.counts<P: Point, Group: Key + Copy>(
  self,
  right: Spans<P, Group>,
  rule: Rule<P.Length> = :overlaps,
  touching: Bool = false,
) -> List<Int> fails NegativeMinimum {
  claim never panics
  claim terminates
  claim fails == (rule is :shares_at_least(minimum) and minimum.position() < 0)

  // Each item's count is the number of its matches.
  claim if succeeds {
    result.size == @spans.size and every i, count in result {
      count == range_list(0, right.spans.size).count(j => @matches(i, right, j, rule, touching))
    }
  }

  wanted = criteria(rule, touching)
  (lefts, rights) = line_up(self, right)
  summary.counts(lefts, rights, wanted)
}

// Returns the pair with the longest shared stretch that each item of this list is in, or none if it
// has no match. Of pairs that tie, it gives the one with the lowest right index. Like `counts`, it
// doesn't visit the pairs.
pub fn Spans.largest_overlaps<P: Point, Group: Key + Copy>(
  self,
  right: Spans<P, Group>,
  rule: Rule<P.Length> = :overlaps,
  touching: Bool = false,
) -> List<Pair<P>?> fails NegativeMinimum {
  claim never panics
  claim terminates
  claim fails == (rule is :shares_at_least(minimum) and minimum.position() < 0)
  claim if succeeds { result.size == @spans.size }

  // What an item gets is one of its own matches, with all that their spans share.
  claim if succeeds {
    every i, found in result {
      if found is some(best) {
        best.left == i
          and @matches(i, right, best.right, rule, touching)
          and @has_shared_stretch(best, right)
      }
    }
  }

  // An item that has a match gets one, and no other shares more, or as much with a lower index.
  claim if succeeds {
    every i, found in result {
      every j in 0..right.spans.size {
        if @matches(i, right, j, rule, touching) {
          (a, b) = (@spans[i], right.spans[j])
          length =
            min(a.end.position(), b.end.position()) - max(a.start.position(), b.start.position())
          found is some(best)
            and (best.shared.steps() > length
              or (best.shared.steps() == length and best.right <= j))
        }
      }
    }
  }

  wanted = criteria(rule, touching)
  (lefts, rights) = line_up(self, right)
  winners = largest.overlaps(lefts, rights, wanted)
  List.filled_by(
    lefts.size,
    left => winners[left].map(winner => pair<P>(lefts, rights, left, winner.index)),
  )
}

// Cuts each item of this list into the pieces that some item of `right` in its group covers, and
// the remainders that none does. A gap that's shorter than `gap` counts as covered.
pub fn Spans.coverage<P: Point, Group: Key + Copy>(
  self,
  right: Spans<P, Group>,
  gap: ShortestGap<P.Length>? = none,
) -> List<Coverage<P>> {
  claim never panics
  claim terminates
  claim result.size == @spans.size

  // Each position in an item's span is in exactly one piece, which is a covered one if and only if
  // that position counts as covered. No piece reaches outside the span.
  claim every index, pieces in result {
    every position: Int {
      is_inside = @spans[index].holds(position)
      is_covered = right.counts_as_covered(@groups[index], position, gap_steps(gap))
      pieces.covered.count(piece => piece.holds(position)) == Int(is_inside and is_covered)
        and pieces.uncovered.count(piece => piece.holds(position))
          == Int(is_inside and not is_covered)
    }
  }

  // The pieces are in order, none is empty, and none could be joined to another of its kind.
  claim every pieces in result {
    cover.are_apart(pieces.covered) and cover.are_apart(pieces.uncovered)
  }

  (lefts, rights) = line_up(self, right)
  cover.coverage<P>(lefts, rights, shortest_steps(gap))
}

// Returns a row for each different key, in order of first appearance. `keys` has one for each item
// of this list. Within a group, time counts once for a key, however many items on either side
// include it, and then the groups are added up. Rows with less than `minimum` covered are left out.
// A gap that's shorter than `gap` counts as covered, also toward the minimum.
pub fn Spans.totals<P: Point, Group: Key + Copy, K: Key + Copy>(
  self,
  right: Spans<P, Group>,
  keys: [K],
  minimum: P.Length? = none,
  gap: ShortestGap<P.Length>? = none,
) -> List<Total<K, P.Length>> fails WrongKeyCount | NegativeMinimum | TotalTooLong {
  claim never panics
  claim terminates
  claim (fails WrongKeyCount) == (keys.size != @spans.size)
  claim (fails NegativeMinimum) == (keys.size == @spans.size and steps_in(minimum) < 0)
  claim if fails TotalTooLong { index } {
    keys.get(index) is some(key)
      and @lost_time(keys, key, right, gap_steps(gap)) >= steps_in(minimum)
      and @whole_time(keys, key) > P.Length.greatest_position
  }

  // Every row is for a key that meets the minimum, and has that key's lengths.
  claim if succeeds {
    every row in result {
      keys.has(row.key)
        and row.whole.position() == @whole_time(keys, row.key)
        and row.covered.position() == @lost_time(keys, row.key, right, gap_steps(gap))
        and row.covered.position() >= steps_in(minimum)
        and row.covered.position() + row.uncovered.position() == row.whole.position()
        and row.uncovered.position() >= 0
    }
  }

  // Every key that meets the minimum has a row.
  claim if succeeds {
    every key in keys {
      if @lost_time(keys, key, right, gap_steps(gap)) >= steps_in(minimum) {
        any row in result { row.key == key }
      }
    }
  }

  // The rows are in order of first appearance, and no key has two.
  claim if succeeds {
    every j in 0..result.size {
      every i in 0..j {
        first_index(keys, result[i].key) < first_index(keys, result[j].key)
      }
    }
  }

  if keys.size != @spans.size { fail WrongKeyCount { keys: keys.size, items: @spans.size } }

  least = minimum_steps(minimum)
  (lefts, rights) = line_up(self, right)
  covering = Timeline(bridged_pieces(rights, shortest_steps(gap)))
  firsts = first_indexes(keys)
  found = sums.by_key(lefts, firsts, covering, least)
  proof same_totals(self, right, lefts, rights, keys, firsts, covering.pieces, gap_steps(gap))
  found.map(sum => total<K, P.Length>(sum, keys))
}

// Returns the rows that `totals` does, each with its covered time split by cause. `causes` has one
// for each item of `right`. Time that several items cover is charged to the one that started first,
// and a tie goes to the lowest index. A row's causes come longest first, and then in order of first
// appearance in `causes`. A gap that counts as covered is charged as the time just before it is.
pub fn Spans.totals_by_cause<P: Point, Group: Key + Copy, K: Key + Copy, Cause: Key + Copy>(
  self,
  right: Spans<P, Group>,
  keys: [K],
  causes: [Cause],
  minimum: P.Length? = none,
  gap: ShortestGap<P.Length>? = none,
) -> List<SplitTotal<K, Cause, P.Length>>
    fails WrongKeyCount | WrongCauseCount | NegativeMinimum | TotalTooLong {
  claim never panics
  claim terminates
  claim (fails WrongKeyCount) == (keys.size != @spans.size)
  claim (fails WrongCauseCount) == (keys.size == @spans.size and causes.size != right.spans.size)

  // Asking for causes changes nothing else.
  claim if succeeds {
    result.map(row => without_causes(row)) == @totals(right, keys, minimum, gap)
  }

  claim if fails NegativeMinimum { @totals(right, keys, minimum, gap) fails NegativeMinimum }
  claim if fails TotalTooLong { index } {
    @totals(right, keys, minimum, gap) fails TotalTooLong { index: same } and same == index
  }

  // A row's causes add up to exactly its covered time.
  claim if succeeds {
    every row in result {
      row.causes.sum(charge => charge.length.position()) == row.covered.position()
    }
  }

  claim if succeeds {
    every row in result {
      @is_split_of(row.causes, keys, row.key, right, causes, gap_steps(gap))
    }
  }

  if keys.size != @spans.size { fail WrongKeyCount { keys: keys.size, items: @spans.size } }
  if causes.size != right.spans.size {
    fail WrongCauseCount { causes: causes.size, items: right.spans.size }
  }

  least = minimum_steps(minimum)
  (lefts, rights) = line_up(self, right)
  ledger = Ledger(Timeline(bridged_pieces(rights, shortest_steps(gap))), first_indexes(causes))
  firsts = first_indexes(keys)
  found = sums.by_key(lefts, firsts, ledger.cover, least)

  var rows = List<SplitTotal<K, Cause, P.Length>>()
  for done, sum in found {
    invariant rows.size == done
    invariant every index, row in rows {
      found[index].whole <= P.Length.greatest_position
        and is_total_of(without_causes(row), found[index], keys)
    }

    Total { key, whole, covered, uncovered } = total<K, P.Length>(sum, keys)
    shares = ledger.shares(sum.pieces)
    proof measure.counted_once(
      sum.pieces,
      lefts,
      firsts,
      sum.key,
      at => timeline.hold(ledger.cover.pieces, at),
    )
    charged = charges<Cause, P.Length>(shares, causes)
    prove @is_split_of(charged, keys, key, right, causes, gap_steps(gap)) by {
      same_charges(self, right, lefts, rights, keys, firsts, causes, ledger, sum, gap_steps(gap))
      prove every index, cause in causes { first_index(causes, cause) == ledger.causes[index] }
    }

    rows.push(SplitTotal { key, whole, covered, uncovered, causes: charged })
  }

  rows
}

fn minimum_steps<Length: Point>(minimum: Length?) -> Int {
  steps = checked_position(minimum else return 0)
  if steps < 0 { fail NegativeMinimum {} }
  steps
}

fn shortest_steps<Length: Point>(gap: ShortestGap<Length>?) -> Int {
  if gap is some(shortest) { shortest.length.position() } else { 0 }
}

fn total<K: Copy, Length: Point>(sum: Sum, keys: [K]) -> Total<K, Length> {
  from keys

  // No other length in a row is greater than its whole.
  if sum.whole > Length.greatest_position { fail TotalTooLong { index: sum.key } }

  Total {
    key: keys[sum.key],
    whole: length_of<Length>(Int(sum.whole)),
    covered: length_of<Length>(Int(sum.covered)),
    uncovered: length_of<Length>(Int(sum.whole - sum.covered)),
  }
}

fn charges<Cause: Key + Copy, Length: Point>(
  shares: [Share],
  causes: [Cause],
) -> List<Charge<Cause, Length>> {
  from causes
  proved require every share in shares {
    share.cause < causes.size and 0 < share.steps <= Length.greatest_position
  }

  claim never panics
  claim terminates
  claim result.size == shares.size and every index, share in shares {
    result[index].cause == causes[share.cause] and result[index].length.position() == share.steps
  }

  claim result.sum(charge => charge.length.position()) == shares.sum(share => share.steps)

  shares.map(share => Charge {
    cause: causes[share.cause],
    length: length_of<Length>(Int(share.steps)),
  })
}

fn criteria<Length: Point>(rule: Rule<Length>, touching: Bool) -> Criteria {
  in_steps: Rule<Int> = match rule {
    :overlaps => :overlaps
    :contains => :contains
    :within => :within
    :shares_at_least(length) => :shares_at_least(checked_position(length))
  }

  if rules.has_negative_minimum(in_steps) { fail NegativeMinimum {} }
  Criteria { rule: in_steps, touching }
}

// Converts both lists, with one numbering for their groups.
fn line_up<P: Point, Group: Key + Copy>(
  left: Spans<P, Group>,
  right: Spans<P, Group>,
) -> (List<Stretch>, List<Stretch>) {
  claim never panics
  claim terminates
  claim have_same_ends(result.0, left.spans) and have_same_ends(result.1, right.spans)
  claim every i in 0..left.groups.size {
    every j in 0..right.groups.size {
      (result.0[i].group == result.1[j].group) == (left.groups[i] == right.groups[j])
    }
  }

  claim have_same_groups(left, result.0, left, result.0)

  var numbers = Map<Group, Size>()
  lefts = stretches(left.spans, left.groups, edit numbers)
  (lefts, stretches(right.spans, right.groups, edit numbers))
}

fn pair<P: Point>(lefts: [Stretch], rights: [Stretch], left: Size, right: Size) -> Pair<P> {
  Stretch { start, end, .. } = lefts[left].shared_with(rights[right])
  Pair { left, right, shared: Span { start: P.at(start), end: P.at(end) } }
}

// The claims above are written in terms of these definitions, which are never compiled.

pub spec fn Spans.item_count<P: Point, Group>(self) -> Int { @spans.size }

// Whether item `i` of this list and item `j` of `right` exist, and match.
pub spec fn Spans.matches<P: Point, Group: Key>(
  self,
  i: Int,
  right: Spans<P, Group>,
  j: Int,
  rule: Rule<P.Length>,
  touching: Bool,
) -> Bool {
  0 <= i < @spans.size
    and 0 <= j < right.spans.size
    and @groups[i] == right.groups[j]
    and rules.spans_match(@spans[i], right.spans[j], rule, touching)
}

// Whether a pair's stretch runs from the later of its spans' starts to the earlier of their ends.
pub spec fn Spans.has_shared_stretch<P: Point, Group>(
  self,
  pair: Pair<P>,
  right: Spans<P, Group>,
) -> Bool {
  @spans.get(pair.left) is some(a)
    and right.spans.get(pair.right) is some(b)
    and pair.shared.start.position() == max(a.start.position(), b.start.position())
    and pair.shared.end.position() == min(a.end.position(), b.end.position())
}

// Whether some item of this group has the position in its span.
pub spec fn Spans.covers<P: Point, Group: Key>(self, group: Group, position: Int) -> Bool {
  any index in 0..@spans.size { @groups[index] == group and @spans[index].holds(position) }
}

// Whether the position is covered, or is between two items of this group that are less than
// `shortest` apart. Any gap that it's in is then at least as short.
pub spec fn Spans.counts_as_covered<P: Point, Group: Key>(
  self,
  group: Group,
  position: Int,
  shortest: Int,
) -> Bool {
  @covers(group, position) or any before in 0..@spans.size {
    any after in 0..@spans.size {
      (end, start) = (@spans[before].end.position(), @spans[after].start.position())
      @takes_time(before, group)
        and @takes_time(after, group)
        and end <= position < start
        and start - end < shortest
    }
  }
}

// Whether the item at `index` is of this group, and isn't an instant.
pub spec fn Spans.takes_time<P: Point, Group: Key>(self, index: Int, group: Group) -> Bool {
  0 <= index < @spans.size and @groups[index] == group and @spans[index].steps() > 0
}

// Whether the item at `index` is of this group, and has the position in its span.
pub spec fn Spans.includes<P: Point, Group: Key>(
  self,
  index: Int,
  group: Group,
  position: Int,
) -> Bool {
  0 <= index < @spans.size and @groups[index] == group and @spans[index].holds(position)
}

// The time that a key's spans take up.
pub spec fn Spans.whole_time<P: Point, Group: Key, K: Key>(self, keys: [K], key: K) -> Int {
  @time_where(keys, key, (_, _) => true)
}

// The part of that time which `right` covers, or which is in a gap of fewer steps than `shortest`.
pub spec fn Spans.lost_time<P: Point, Group: Key, K: Key>(
  self,
  keys: [K],
  key: K,
  right: Spans<P, Group>,
  shortest: Int,
) -> Int {
  @time_where(keys, key, (group, position) => right.counts_as_covered(group, position, shortest))
}

// The part of that time which is charged to a cause.
pub spec fn Spans.time_lost_to<P: Point, Group: Key, K: Key, Cause: Key>(
  self,
  keys: [K],
  key: K,
  right: Spans<P, Group>,
  causes: [Cause],
  cause: Cause,
  shortest: Int,
) -> Int {
  @time_where(
    keys,
    key,
    (group, position) => right.charges_to(causes, cause, group, position, shortest),
  )
}

// Whether a position that counts as covered is charged to this cause.
pub spec fn Spans.charges_to<P: Point, Group: Key, Cause: Key>(
  self,
  causes: [Cause],
  cause: Cause,
  group: Group,
  position: Int,
  shortest: Int,
) -> Bool {
  if @covers(group, position) { return @blames(causes, cause, group, position) }

  @counts_as_covered(group, position, shortest) and any last in 0..@spans.size {
    @is_last_to_end(last, group, position)
      and @blames(causes, cause, group, @spans[last].end.position() - 1)
  }
}

// Whether the item at `index` has ended by the position, and no other that has did so later.
// Instants and other groups are left out.
pub spec fn Spans.is_last_to_end<P: Point, Group: Key>(
  self,
  index: Int,
  group: Group,
  position: Int,
) -> Bool {
  @takes_time(index, group)
    and @spans[index].end.position() <= position
    and every other, each in @spans {
      if @takes_time(other, group) and each.end.position() <= position {
        each.end.position() <= @spans[index].end.position()
      }
    }
}

// Whether this is the cause of the item that started first, of those that cover the position. A tie
// goes to the lowest index.
pub spec fn Spans.blames<P: Point, Group: Key, Cause: Key>(
  self,
  causes: [Cause],
  cause: Cause,
  group: Group,
  position: Int,
) -> Bool {
  any first in 0..min(@spans.size, causes.size) {
    causes[first] == cause and @includes(first, group, position) and every other, each in @spans {
      if @includes(other, group, position) {
        (@spans[first].start.position(), first) <= (each.start.position(), other)
      }
    }
  }
}

// The charges have each cause that's charged any of the key's time, once, with that time. They're
// in order of length, longest first, and then of first appearance.
pub spec fn Spans.is_split_of<P: Point, Group: Key, K: Key, Cause: Key>(
  self,
  charges: [Charge<Cause, P.Length>],
  keys: [K],
  key: K,
  right: Spans<P, Group>,
  causes: [Cause],
  shortest: Int,
) -> Bool {
  are_right = every charge in charges {
    causes.has(charge.cause)
      and charge.length.position() > 0
      and charge.length.position()
        == @time_lost_to(keys, key, right, causes, charge.cause, shortest)
  }

  are_complete = every cause in causes {
    @time_lost_to(keys, key, right, causes, cause, shortest) == 0
      or any charge in charges { charge.cause == cause }
  }

  are_right and are_complete and every j, later in charges {
    every earlier in charges[..j] {
      (-earlier.length.position(), first_index(causes, earlier.cause))
        < (-later.length.position(), first_index(causes, later.cause))
    }
  }
}

// The next three are for claims about a call that gives no shortest gap.

pub spec fn Spans.covered_time<P: Point, Group: Key, K: Key>(
  self,
  keys: [K],
  key: K,
  right: Spans<P, Group>,
) -> Int {
  @lost_time(keys, key, right, 0)
}

pub spec fn Spans.charged_time<P: Point, Group: Key, K: Key, Cause: Key>(
  self,
  keys: [K],
  key: K,
  right: Spans<P, Group>,
  causes: [Cause],
  cause: Cause,
) -> Int {
  @time_lost_to(keys, key, right, causes, cause, 0)
}

pub spec fn Spans.are_charges_of<P: Point, Group: Key, K: Key, Cause: Key>(
  self,
  charges: [Charge<Cause, P.Length>],
  keys: [K],
  key: K,
  right: Spans<P, Group>,
  causes: [Cause],
) -> Bool {
  @is_split_of(charges, keys, key, right, causes, 0)
}

pub spec fn without_causes<K: Copy, Cause, Length: Point>(
  row: SplitTotal<K, Cause, Length>,
) -> Total<K, Length> {
  Total { key: row.key, whole: row.whole, covered: row.covered, uncovered: row.uncovered }
}

// Goes through a key's spans a position at a time, and counts those that are new and pass a test.
pub spec fn Spans.time_where<P: Point, Group: Key, K: Key>(
  self,
  keys: [K],
  key: K,
  test: fn(Group, Int) -> Bool,
) -> Int {
  range_list(0, @spans.size).sum(index => @time_added(keys, key, index, test))
}

pub spec fn Spans.time_added<P: Point, Group: Key, K: Key>(
  self,
  keys: [K],
  key: K,
  index: Int,
  test: fn(Group, Int) -> Bool,
) -> Int {
  each = @spans.get(index) else return 0
  group = @groups[index]
  if not (index < keys.size and keys[index] == key) { return 0 }

  range_list(each.start.position(), each.end.position()).count(
    position => not @is_counted_before(index, keys, key, group, position) and test(group, position)
  )
}

// Whether an item before `end` has this key and this group, and has the position in its span.
pub spec fn Spans.is_counted_before<P: Point, Group: Key, K: Key>(
  self,
  end: Int,
  keys: [K],
  key: K,
  group: Group,
  position: Int,
) -> Bool {
  any index in 0..min(end, min(@spans.size, keys.size)) {
    keys[index] == key and @includes(index, group, position)
  }
}

pub spec fn steps_in<Length: Point>(minimum: Length?) -> Int {
  if minimum is some(length) { length.position() } else { 0 }
}

pub spec fn gap_steps<Length: Point>(gap: ShortestGap<Length>?) -> Int {
  if gap is some(shortest) { shortest.length.position() } else { 0 }
}

// Where a key or a cause first appears.
pub spec fn first_index<Label: Key>(labels: [Label], label: Label) -> Int {
  labels.find_where(each => each == label) else labels.size
}

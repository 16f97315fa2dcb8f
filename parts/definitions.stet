// The definitions that the calls' claims are written in. Nothing here is compiled. Some look like
// the code that they check, but they're kept apart from it, or one slip would change both.
//
// Callers' claims may use any of these, so each has to keep its name and its meaning.

part of spanjoin

pub spec fn Spans.item_count<P: Point, Group>(self) -> Int { @spans.size }

// Whether item `i` of this list and item `j` of `right` exist, and match.
pub spec fn Spans.matches<P: Point, Group: Key>(
  self,
  i: Int,
  right: Spans<P, Group>,
  j: Int,
  rule: Rule<P.Length>,
  touching: Bool,
) -> Bool {
  0 <= i < @spans.size
    and 0 <= j < right.spans.size
    and @groups[i] == right.groups[j]
    and rules.spans_match(@spans[i], right.spans[j], rule, touching)
}

// Whether a pair's stretch runs from the later of its spans' starts to the earlier of their ends.
pub spec fn Spans.has_shared_stretch<P: Point, Group>(
  self,
  pair: Pair<P>,
  right: Spans<P, Group>,
) -> Bool {
  @spans.get(pair.left) is some(a)
    and right.spans.get(pair.right) is some(b)
    and pair.shared.start.position() == max(a.start.position(), b.start.position())
    and pair.shared.end.position() == min(a.end.position(), b.end.position())
}

// Whether some item of this group has the position in its span.
pub spec fn Spans.covers<P: Point, Group: Key>(self, group: Group, position: Int) -> Bool {
  any index in 0..@spans.size { @groups[index] == group and @spans[index].holds(position) }
}

// Whether the position is covered, or is between two items of this group that are less than
// `shortest` apart. Any gap that it's in is then at least as short.
pub spec fn Spans.counts_as_covered<P: Point, Group: Key>(
  self,
  group: Group,
  position: Int,
  shortest: Int,
) -> Bool {
  @covers(group, position) or any before in 0..@spans.size {
    any after in 0..@spans.size {
      (end, start) = (@spans[before].end.position(), @spans[after].start.position())
      @takes_time(before, group)
        and @takes_time(after, group)
        and end <= position < start
        and start - end < shortest
    }
  }
}

// Whether the item at `index` is of this group, and isn't an instant.
pub spec fn Spans.takes_time<P: Point, Group: Key>(self, index: Int, group: Group) -> Bool {
  0 <= index < @spans.size and @groups[index] == group and @spans[index].steps() > 0
}

// Whether the item at `index` is of this group, and has the position in its span.
pub spec fn Spans.includes<P: Point, Group: Key>(
  self,
  index: Int,
  group: Group,
  position: Int,
) -> Bool {
  0 <= index < @spans.size and @groups[index] == group and @spans[index].holds(position)
}

// The time that a key's spans take up.
pub spec fn Spans.whole_time<P: Point, Group: Key, K: Key>(self, keys: [K], key: K) -> Int {
  @time_where(keys, key, (_, _) => true)
}

// The part of that time which `right` covers, or which is in a gap of fewer steps than `shortest`.
pub spec fn Spans.covered_time_with_gaps<P: Point, Group: Key, K: Key>(
  self,
  keys: [K],
  key: K,
  right: Spans<P, Group>,
  shortest: Int,
) -> Int {
  @time_where(keys, key, (group, position) => right.counts_as_covered(group, position, shortest))
}

// The part of that time which is charged to a cause.
pub spec fn Spans.charged_time_with_gaps<P: Point, Group: Key, K: Key, Cause: Key>(
  self,
  keys: [K],
  key: K,
  right: Spans<P, Group>,
  causes: [Cause],
  cause: Cause,
  shortest: Int,
) -> Int {
  @time_where(
    keys,
    key,
    (group, position) => right.charges_to(causes, cause, group, position, shortest),
  )
}

// Whether a position that counts as covered is charged to this cause.
pub spec fn Spans.charges_to<P: Point, Group: Key, Cause: Key>(
  self,
  causes: [Cause],
  cause: Cause,
  group: Group,
  position: Int,
  shortest: Int,
) -> Bool {
  if @covers(group, position) { return @blames(causes, cause, group, position) }

  @counts_as_covered(group, position, shortest) and any last in 0..@spans.size {
    @is_last_to_end(last, group, position)
      and @blames(causes, cause, group, @spans[last].end.position() - 1)
  }
}

// Whether the item at `index` has ended by the position, and no other that has did so later.
// Instants and other groups are left out.
pub spec fn Spans.is_last_to_end<P: Point, Group: Key>(
  self,
  index: Int,
  group: Group,
  position: Int,
) -> Bool {
  @takes_time(index, group)
    and @spans[index].end.position() <= position
    and every other, each in @spans {
      if @takes_time(other, group) and each.end.position() <= position {
        each.end.position() <= @spans[index].end.position()
      }
    }
}

// Whether this is the cause of the item that started first, of those that cover the position. A tie
// goes to the lowest index.
pub spec fn Spans.blames<P: Point, Group: Key, Cause: Key>(
  self,
  causes: [Cause],
  cause: Cause,
  group: Group,
  position: Int,
) -> Bool {
  any first in 0..min(@spans.size, causes.size) {
    causes[first] == cause and @includes(first, group, position) and every other, each in @spans {
      if @includes(other, group, position) {
        (@spans[first].start.position(), first) <= (each.start.position(), other)
      }
    }
  }
}

// The charges have each cause that's charged any of the key's time, once, with that time. They're
// in order of length, longest first, and then of first appearance.
pub spec fn Spans.are_charges_of_with_gaps<P: Point, Group: Key, K: Key, Cause: Key>(
  self,
  charges: [Charge<Cause, P.Length>],
  keys: [K],
  key: K,
  right: Spans<P, Group>,
  causes: [Cause],
  shortest: Int,
) -> Bool {
  are_right = every charge in charges {
    causes.has(charge.cause)
      and charge.length.position() > 0
      and charge.length.position()
        == @charged_time_with_gaps(keys, key, right, causes, charge.cause, shortest)
  }

  are_complete = every cause in causes {
    @charged_time_with_gaps(keys, key, right, causes, cause, shortest) == 0
      or any charge in charges { charge.cause == cause }
  }

  are_right and are_complete and every j, later in charges {
    every earlier in charges[..j] {
      (-earlier.length.position(), first_index(causes, earlier.cause))
        < (-later.length.position(), first_index(causes, later.cause))
    }
  }
}

// The next three are their `_with_gaps` namesakes for a call that gives no shortest gap.

pub spec fn Spans.covered_time<P: Point, Group: Key, K: Key>(
  self,
  keys: [K],
  key: K,
  right: Spans<P, Group>,
) -> Int {
  @covered_time_with_gaps(keys, key, right, 0)
}

pub spec fn Spans.charged_time<P: Point, Group: Key, K: Key, Cause: Key>(
  self,
  keys: [K],
  key: K,
  right: Spans<P, Group>,
  causes: [Cause],
  cause: Cause,
) -> Int {
  @charged_time_with_gaps(keys, key, right, causes, cause, 0)
}

pub spec fn Spans.are_charges_of<P: Point, Group: Key, K: Key, Cause: Key>(
  self,
  charges: [Charge<Cause, P.Length>],
  keys: [K],
  key: K,
  right: Spans<P, Group>,
  causes: [Cause],
) -> Bool {
  @are_charges_of_with_gaps(charges, keys, key, right, causes, 0)
}

pub spec fn without_causes<K: Copy, Cause, Length: Point>(
  row: SplitTotal<K, Cause, Length>,
) -> Total<K, Length> {
  Total { key: row.key, whole: row.whole, covered: row.covered, uncovered: row.uncovered }
}

// Goes through a key's spans a position at a time, and counts those that are new and pass a test.
pub spec fn Spans.time_where<P: Point, Group: Key, K: Key>(
  self,
  keys: [K],
  key: K,
  test: fn(Group, Int) -> Bool,
) -> Int {
  range_list(0, @spans.size).sum(index => @time_added(keys, key, index, test))
}

pub spec fn Spans.time_added<P: Point, Group: Key, K: Key>(
  self,
  keys: [K],
  key: K,
  index: Int,
  test: fn(Group, Int) -> Bool,
) -> Int {
  each = @spans.get(index) else return 0
  group = @groups[index]
  if not (index < keys.size and keys[index] == key) { return 0 }

  range_list(each.start.position(), each.end.position()).count(
    position => not @is_counted_before(index, keys, key, group, position) and test(group, position)
  )
}

// Whether an item before `end` has this key and this group, and has the position in its span.
pub spec fn Spans.is_counted_before<P: Point, Group: Key, K: Key>(
  self,
  end: Int,
  keys: [K],
  key: K,
  group: Group,
  position: Int,
) -> Bool {
  any index in 0..min(end, min(@spans.size, keys.size)) {
    keys[index] == key and @includes(index, group, position)
  }
}

// A minimum and a shortest gap as numbers of steps. One that was left out has none.

pub spec fn steps_in<Length: Point>(minimum: Length?) -> Int {
  if minimum is some(length) { length.position() } else { 0 }
}

pub spec fn gap_steps<Length: Point>(gap: ShortestGap<Length>?) -> Int {
  if gap is some(shortest) { shortest.length.position() } else { 0 }
}

// Where a key or a cause first appears.
pub spec fn first_index<Label: Key>(labels: [Label], label: Label) -> Int {
  labels.find_where(each => each == label) else labels.size
}

// The rest are older names for the three `_with_gaps` definitions. Only callers' claims use them.

pub spec fn Spans.lost_time<P: Point, Group: Key, K: Key>(
  self,
  keys: [K],
  key: K,
  right: Spans<P, Group>,
  shortest: Int,
) -> Int {
  @covered_time_with_gaps(keys, key, right, shortest)
}

pub spec fn Spans.time_lost_to<P: Point, Group: Key, K: Key, Cause: Key>(
  self,
  keys: [K],
  key: K,
  right: Spans<P, Group>,
  causes: [Cause],
  cause: Cause,
  shortest: Int,
) -> Int {
  @charged_time_with_gaps(keys, key, right, causes, cause, shortest)
}

pub spec fn Spans.is_split_of<P: Point, Group: Key, K: Key, Cause: Key>(
  self,
  charges: [Charge<Cause, P.Length>],
  keys: [K],
  key: K,
  right: Spans<P, Group>,
  causes: [Cause],
  shortest: Int,
) -> Bool {
  @are_charges_of_with_gaps(charges, keys, key, right, causes, shortest)
}

// The modules in core/ work on numbered groups and keys, and on places along one line. These lemmas
// show that what they count is what the claims on the totals do. Nothing here is compiled.

part of spanjoin

// Two items' groups have the same number just if they're equal.
spec fn have_same_groups<P: Point, Group: Key>(
  one: Spans<P, Group>,
  ones: [Stretch],
  other: Spans<P, Group>,
  others: [Stretch],
) -> Bool {
  ones.size == one.groups.size and others.size == other.groups.size and every i in 0..ones.size {
    every j in 0..others.size {
      (ones[i].group == others[j].group) == (one.groups[i] == other.groups[j])
    }
  }
}

// `lefts` and `rights` are what `line_up` made of the two lists, and `firsts` numbers the keys.
spec fn are_lined_up<P: Point, Group: Key, K: Key>(
  left: Spans<P, Group>,
  right: Spans<P, Group>,
  lefts: [Stretch],
  rights: [Stretch],
  keys: [K],
  firsts: [Size],
) -> Bool {
  is_left_lined_up(left, lefts, keys, firsts)
    and have_same_ends(rights, right.spans)
    and have_same_groups(left, lefts, right, rights)
}

spec fn is_left_lined_up<P: Point, Group: Key, K: Key>(
  left: Spans<P, Group>,
  lefts: [Stretch],
  keys: [K],
  firsts: [Size],
) -> Bool {
  have_same_ends(lefts, left.spans)
    and have_same_groups(left, lefts, left, lefts)
    and keys.size == lefts.size
    and sums.are_first_indexes(firsts, keys)
}

// The right list is lined up with one left item, which has this group and this stretch.
spec fn is_right_lined_up<P: Point, Group: Key>(
  right: Spans<P, Group>,
  rights: [Stretch],
  group: Group,
  stretch: Stretch,
) -> Bool {
  have_same_ends(rights, right.spans) and every other, each in rights {
    (each.group == stretch.group) == (right.groups[other] == group)
  }
}

proof fn same_time<P: Point, Group: Key, K: Key>(
  left: Spans<P, Group>,
  lefts: [Stretch],
  keys: [K],
  firsts: [Size],
  owner: Int,
  by_position: fn(Group, Int) -> Bool,
  by_place: fn(Int) -> Bool,
) {
  require is_left_lined_up(left, lefts, keys, firsts), 0 <= owner < keys.size
  require every index, stretch in lefts {
    every position in stretch.start..stretch.end {
      by_position(left.groups[index], position)
        == by_place(timeline.place_of(stretch.group, position))
    }
  }

  claim left.time_where(keys, keys[owner], by_position)
    == measure.time_of_key(lefts, firsts, firsts[owner], by_place)

  key = keys[owner]
  first = firsts[owner]
  prove every index in 0..lefts.size {
    left.time_added(keys, key, index, by_position)
      == measure.added_by(lefts, firsts, first, index, by_place)
  } by {
    group = left.groups[index]

    measure.positions_are_places(
      lefts[index],
      position => not left.is_counted_before(index, keys, key, group, position)
        and by_position(group, position),
      at => not measure.is_taken(lefts, firsts, first, index, at) and by_place(at),
    )
  }
}

proof fn same_totals<P: Point, Group: Key, K: Key>(
  left: Spans<P, Group>,
  right: Spans<P, Group>,
  lefts: [Stretch],
  rights: [Stretch],
  keys: [K],
  firsts: [Size],
  segments: [timeline.Segment],
  shortest: Int,
) {
  require are_lined_up(left, right, lefts, rights, keys, firsts)
  require are_bridged_segments(segments, rights, shortest)
  claim every index, key in keys {
    first_index(keys, key) == firsts[index]
      and left.whole_time(keys, key) == measure.time_of_key(lefts, firsts, firsts[index], _ => true)
      and left.covered_time_with_gaps(keys, key, right, shortest)
        == sums.time_in_cover(lefts, firsts, firsts[index], segments)
  } by {
    prove every own, stretch in lefts {
      every position in stretch.start..stretch.end {
        right.counts_as_covered(left.groups[own], position, shortest)
          == timeline.hold(segments, timeline.place_of(stretch.group, position))
      }
    } by {
      same_cover(right, rights, segments, left.groups[own], stretch, position, shortest)
    }

    same_time(left, lefts, keys, firsts, index, (_, _) => true, _ => true)
    same_time(
      left,
      lefts,
      keys,
      firsts,
      index,
      (group, position) => right.counts_as_covered(group, position, shortest),
      at => timeline.hold(segments, at),
    )
  }
}

spec fn are_bridged_segments(
  segments: [timeline.Segment],
  rights: [Stretch],
  shortest: Int,
) -> Bool {
  (every segment in segments { gaps.is_bridged_rightly(segment, rights, shortest) })
    and (every stretch in rights { timeline.take_up(segments, stretch) })
    and gaps.fill_short_gaps(segments, rights, shortest)
}

proof fn same_cover<P: Point, Group: Key>(
  right: Spans<P, Group>,
  rights: [Stretch],
  segments: [timeline.Segment],
  group: Group,
  stretch: Stretch,
  position: Int,
  shortest: Int,
) {
  require is_right_lined_up(right, rights, group, stretch), stretch.start <= position < stretch.end
  require are_bridged_segments(segments, rights, shortest)
  claim right.counts_as_covered(group, position, shortest)
    == timeline.hold(segments, timeline.place_of(stretch.group, position))
}

proof fn same_charges<P: Point, Group: Key, K: Key, Cause: Key>(
  left: Spans<P, Group>,
  right: Spans<P, Group>,
  lefts: [Stretch],
  rights: [Stretch],
  keys: [K],
  firsts: [Size],
  causes: [Cause],
  ledger: Ledger,
  sum: Sum,
  shortest: Int,
) {
  require are_lined_up(left, right, lefts, rights, keys, firsts)
  require causes.size == rights.size, sums.are_first_indexes(ledger.cause_of_item, causes)
  require are_bridged_segments(ledger.cover.segments, rights, shortest)
  require sums.is_sum_of(sum, lefts, firsts, ledger.cover.segments)
  claim every index, cause in causes {
    left.charged_time_with_gaps(keys, keys[sum.key], right, causes, cause, shortest)
      == ledger.time_charged(ledger.cause_of_item[index], sum.segments)
  } by {
    segments =
      split.charged_to(ledger.cause_of_item[index], ledger.cover.segments, ledger.cause_of_item)
    prove every own, stretch in lefts {
      every position in stretch.start..stretch.end {
        right.charges_to(causes, cause, left.groups[own], position, shortest)
          == timeline.hold(segments, timeline.place_of(stretch.group, position))
      }
    } by {
      same_blame(right, rights, causes, ledger, index, left.groups[own], stretch, shortest)
    }

    measure.counted_once(sum.segments, lefts, firsts, sum.key, at => timeline.hold(segments, at))
    same_time(
      left,
      lefts,
      keys,
      firsts,
      sum.key,
      (group, position) => right.charges_to(causes, cause, group, position, shortest),
      at => timeline.hold(segments, at),
    )
  }
}

proof fn same_blame<P: Point, Group: Key, Cause: Key>(
  right: Spans<P, Group>,
  rights: [Stretch],
  causes: [Cause],
  ledger: Ledger,
  index: Int,
  group: Group,
  stretch: Stretch,
  shortest: Int,
) {
  require is_right_lined_up(right, rights, group, stretch)
  require causes.size == rights.size, 0 <= index < causes.size
  require sums.are_first_indexes(ledger.cause_of_item, causes)
  require are_bridged_segments(ledger.cover.segments, rights, shortest)
  claim every position in stretch.start..stretch.end {
    right.charges_to(causes, causes[index], group, position, shortest) == timeline.hold(
      split.charged_to(ledger.cause_of_item[index], ledger.cover.segments, ledger.cause_of_item),
      timeline.place_of(stretch.group, position),
    )
  } by {
    at = timeline.place_of(stretch.group, position)
    same_cover(right, rights, ledger.cover.segments, group, stretch, position, shortest)

    if ledger.cover.segments.first_where(segment => segment.start <= at < segment.end)
        is some(segment) {
      segment_is_blamed(
        right,
        rights,
        causes,
        causes[index],
        segment,
        group,
        stretch,
        position,
        shortest,
      )
    }
  }
}

proof fn segment_is_blamed<P: Point, Group: Key, Cause: Key>(
  right: Spans<P, Group>,
  rights: [Stretch],
  causes: [Cause],
  cause: Cause,
  segment: timeline.Segment,
  group: Group,
  stretch: Stretch,
  position: Int,
  shortest: Int,
) {
  require is_right_lined_up(right, rights, group, stretch), causes.size == rights.size
  require gaps.is_bridged_rightly(segment, rights, shortest),
    stretch.start <= position < stretch.end
  require segment.start <= timeline.place_of(stretch.group, position) < segment.end
  require right.counts_as_covered(group, position, shortest)
  claim right.charges_to(causes, cause, group, position, shortest)
    == (causes[segment.index] == cause)

  own = rights[segment.index]
  prove own.group == stretch.group

  // In a gap, the position that decides is the last one of the segment's own stretch.
  deciding = min(position, own.end - 1)
  prove right.includes(segment.index, group, deciding)
  prove every other, each in right.spans {
    if right.includes(other, group, deciding) {
      (right.spans[segment.index].start.position(), segment.index) <= (each.start.position(), other)
    }
  }

  prove right.blames(causes, cause, group, deciding) == (causes[segment.index] == cause)
  if position >= own.end {
    prove every other, each in rights {
      if right.takes_time(other, group) { each.end <= own.end or position < each.start }
    }

    prove not right.covers(group, position)
    prove right.is_last_to_end(segment.index, group, position)
    prove every last in 0..rights.size {
      if right.is_last_to_end(last, group, position) { right.spans[last].end.position() == own.end }
    }
  }
}

spec fn is_total_of<K: Key, Length: Point>(row: Total<K, Length>, sum: Sum, keys: [K]) -> Bool {
  sum.key < keys.size
    and row.key == keys[sum.key]
    and row.whole.position() == sum.whole
    and row.covered.position() == sum.covered
    and row.uncovered.position() == sum.whole - sum.covered
}

// If each position in a key's spans passes just one of two tests, their times add up to the whole.
internal proof fn opposites_add_up<P: Point, Group: Key, K: Key>(
  left: Spans<P, Group>,
  keys: [K],
  key: K,
  one: fn(Group, Int) -> Bool,
  other: fn(Group, Int) -> Bool,
) {
  require every index, own in keys {
    every group: Group {
      every position: Int {
        if own == key and left.includes(index, group, position) {
          one(group, position) != other(group, position)
        }
      }
    }
  }

  claim left.time_where(keys, key, one) + left.time_where(keys, key, other)
    == left.whole_time(keys, key)

  prove every index in 0..left.spans.size {
    left.time_added(keys, key, index, one) + left.time_added(keys, key, index, other)
      == left.time_added(keys, key, index, (_, _) => true)
  }
}

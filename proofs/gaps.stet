// Definitions and lemmas for the claims in proved.stet about a shortest gap. Nothing here is
// compiled.

part of spanjoin

// Nothing covers any of the span, and something does directly before it and directly after it.
internal spec fn Spans.has_gap<P: Point, Group: Key>(self, group: Group, span: Span<P>) -> Bool {
  (start, end) = (span.start.position(), span.end.position())
  @covers(group, start - 1)
    and @covers(group, end)
    and every position in start..end { not @covers(group, position) }
}

internal spec fn Spans.covers_either_side<P: Point, Group: Key>(
  self,
  group: Group,
  position: Int,
) -> Bool {
  (any earlier: Int { earlier < position and @covers(group, earlier) })
    and any later: Int { later > position and @covers(group, later) }
}

internal proof fn only_gaps_count<P: Point, Group: Key>(
  right: Spans<P, Group>,
  group: Group,
  position: Int,
  span: Span<P>,
  shortest: Int,
) {
  claim if right.counts_as_covered(group, position, shortest)
      and not right.covers(group, position) {
    right.covers_either_side(group, position)
  }

  claim if span.holds(position) and right.has_gap(group, span) {
    right.counts_as_covered(group, position, shortest) == (span.steps() < shortest)
  }

  prove every index, each in right.spans {
    if right.takes_time(index, group) {
      right.covers(group, each.start.position()) and right.covers(group, each.end.position() - 1)
    }
  }
}

internal proof fn covered_time_grows<P: Point, Group: Key, K: Key>(
  left: Spans<P, Group>,
  right: Spans<P, Group>,
  keys: [K],
  key: K,
  lesser: Int,
  greater: Int,
) {
  require lesser <= greater
  claim left.covered_time_with_gaps(keys, key, right, lesser)
    <= left.covered_time_with_gaps(keys, key, right, greater)

  prove every index in 0..left.spans.size {
    left.time_added(
      keys,
      key,
      index,
      (group, position) => right.counts_as_covered(group, position, lesser),
    )
      <= left.time_added(
        keys,
        key,
        index,
        (group, position) => right.counts_as_covered(group, position, greater),
      )
  }
}

internal proof fn no_gap_is_charged<P: Point, Group: Key, K: Key, Cause: Key>(
  left: Spans<P, Group>,
  right: Spans<P, Group>,
  keys: [K],
  key: K,
  causes: [Cause],
  cause: Cause,
) {
  claim left.charged_time(keys, key, right, causes, cause)
    == left.time_where(keys, key, (group, position) => right.blames(causes, cause, group, position))

  prove every group: Group {
    every position: Int {
      right.charges_to(causes, cause, group, position, 0)
        == right.blames(causes, cause, group, position)
    }
  }

  prove every index in 0..left.spans.size {
    left.time_added(
      keys,
      key,
      index,
      (group, position) => right.charges_to(causes, cause, group, position, 0),
    )
      == left.time_added(
        keys,
        key,
        index,
        (group, position) => right.blames(causes, cause, group, position),
      )
  }
}

// The time that a list covers, with its short gaps filled in. That's kept in two shapes, for speed.
// Both ask `is_short_gap` which gaps to fill, and their claims both use `are_close`.

import ./stretch { Stretch }
import ./timeline {
  Segment, are_in_order, end_of, hold, is_charged_rightly, segments_of, start_of, take_up,
}

fn is_short_gap(length: i128, shortest: Int) -> Bool { length < shortest }

// All that the stretches cover, in order, as blocks with a gap between any two of a group.
// Gaps of fewer steps than `shortest` are filled in.
//
// This is for `coverage`, which doesn't ask whose time it is. Making the blocks by joining up
// `bridged_segments` would give the same answer, but made that call up to 15% slower.
pub fn bridged_blocks(stretches: [Stretch], shortest: Int) -> List<Stretch> {
  claim never panics
  claim terminates
  claim are_blocks(result)
  claim every group: Size {
    every position: Int {
      covers(result, group, position) == counts_as_covered(stretches, group, position, shortest)
    }
  }

  var sorted = stretches.filter(stretch => stretch.start < stretch.end)
  sorted.sort_by_int(stretch => stretch.start)
  sorted.sort_by_int(stretch => stretch.group)

  var blocks = List<Stretch>()
  for done, stretch in sorted {
    invariant every block in blocks {
      every later in sorted[done..] { (block.group, block.start) <= (later.group, later.start) }
    }

    invariant are_blocks(blocks)
    invariant every j in 0..blocks.size {
      every i in 0..j {
        if blocks[i].group == blocks[j].group { blocks[j].start - blocks[i].end >= shortest }
      }
    }

    invariant every earlier in sorted[..done] {
      any block in blocks {
        block.group == earlier.group and block.start <= earlier.start and earlier.end <= block.end
      }
    }

    invariant every block in blocks {
      any own in stretches {
        own.group == block.group and own.start < own.end and own.end == block.end
      }
    }

    invariant every block in blocks {
      every position in block.start..block.end {
        counts_as_covered(stretches, block.group, position, shortest)
      }
    }

    if edit blocks.last() is some(last)
        and last.group == stretch.group
        and (stretch.start <= last.end or is_short_gap(i128(stretch.start) - last.end, shortest)) {
      last.end = max(last.end, stretch.end)
    } else {
      blocks.push(stretch)
    }
  }

  blocks
}

// The stretches' segments, each made to run on through any gap after it that has fewer steps than
// `shortest`. So a gap is charged to the same stretch as the place just before it.
//
// This is for the totals. They can't use `bridged_blocks`, since a block doesn't say which stretch
// each part of it is charged to. Keeping that is what makes this the slower of the two.
pub fn bridged_segments(stretches: [Stretch], shortest: Int) -> List<Segment> {
  claim never panics
  claim terminates
  claim are_in_order(result)
  claim every segment in result { is_bridged_rightly(segment, stretches, shortest) }
  claim every stretch in stretches { take_up(result, stretch) }
  claim fill_short_gaps(result, stretches, shortest)

  var segments = segments_of(stretches)
  spec exact = segments
  for next in 1..segments.size {
    // Only the ends move, and each depends on just the segment that follows.
    invariant segments.size == exact.size and every k, segment in segments {
      segment.start == exact[k].start
        and segment.index == exact[k].index
        and segment.end
          == if k + 1 < next { bridged_end(exact, k, stretches, shortest) } else { exact[k].end }
    }

    (before, after) = (segments[next - 1], segments[next])

    // On the line, one group's end can be as little as a step from the next one's start.
    if is_short_gap(after.start - before.end, shortest)
        and stretches[before.index].group == stretches[after.index].group {
      segments[next - 1].end = after.start
    }
  }

  proof only_short_gaps(segments, exact, stretches, shortest)
  proof all_short_gaps(segments, exact, stretches, shortest)
  segments
}

// Two stretches of a group, in order, that are less than `shortest` apart. This doesn't call
// `is_short_gap`, so that a slip there fails the proofs.
pub spec fn are_close(before: Stretch, after: Stretch, shortest: Int) -> Bool {
  before.group == after.group
    and before.start < before.end < after.start < after.end
    and after.start - before.end < shortest
}

pub spec fn covers(stretches: [Stretch], group: Int, position: Int) -> Bool {
  any stretch in stretches {
    stretch.group == group and stretch.start <= position < stretch.end
  }
}

// Whether the position is covered, or is between two stretches that are less than `shortest` apart.
pub spec fn counts_as_covered(
  stretches: [Stretch],
  group: Int,
  position: Int,
  shortest: Int,
) -> Bool {
  covers(stretches, group, position) or any before in stretches {
    any after in stretches {
      are_close(before, after, shortest)
        and before.group == group
        and before.end <= position < after.start
    }
  }
}

pub spec fn are_blocks(blocks: [Stretch]) -> Bool {
  (every block in blocks { block.start < block.end }) and every j in 0..blocks.size {
    every i in 0..j {
      (blocks[i].group, blocks[i].end) < (blocks[j].group, blocks[j].start)
    }
  }
}

// The segment is charged rightly up to the end of its own stretch, and any more of it is a short
// gap.
pub spec fn is_bridged_rightly(segment: Segment, stretches: [Stretch], shortest: Int) -> Bool {
  own = stretches.get(segment.index) else return false
  is_first = every index, other in stretches {
    if (start_of(other), index) < (start_of(own), segment.index) { end_of(other) <= segment.start }
  }

  is_gap = every other in stretches {
    other.start == other.end or end_of(other) <= end_of(own) or segment.end <= start_of(other)
  }

  is_short = any after in stretches {
    are_close(own, after, shortest) and start_of(after) == segment.end
  }

  start_of(own) <= segment.start < end_of(own) <= segment.end
    and is_first
    and (segment.end == end_of(own) or (is_gap and is_short))
}

pub spec fn fill_short_gaps(segments: [Segment], stretches: [Stretch], shortest: Int) -> Bool {
  every before in stretches {
    every after in stretches {
      if are_close(before, after, shortest) {
        every at in end_of(before)..start_of(after) { hold(segments, at) }
      }
    }
  }
}

spec fn bridged_end(exact: [Segment], k: Int, stretches: [Stretch], shortest: Int) -> Int {
  before = exact.get(k) else return 0
  after = exact.get(k + 1) else return before.end
  is_short = after.start - before.end < shortest
    and stretches.get(before.index)?.group == stretches.get(after.index)?.group
  if is_short { after.start } else { before.end }
}

// `exact` is what `segments_of` returned, and `segments` is what the loop made of that.
spec fn are_bridged(
  segments: [Segment],
  exact: [Segment],
  stretches: [Stretch],
  shortest: Int,
) -> Bool {
  are_in_order(exact)
    and (every segment in exact { is_charged_rightly(segment, stretches) })
    and (every stretch in stretches { take_up(exact, stretch) })
    and segments.size == exact.size
    and every k, segment in segments {
      segment.start == exact[k].start
        and segment.index == exact[k].index
        and segment.end == bridged_end(exact, k, stretches, shortest)
    }
}

proof fn only_short_gaps(
  segments: [Segment],
  exact: [Segment],
  stretches: [Stretch],
  shortest: Int,
) {
  require are_bridged(segments, exact, stretches, shortest)
  claim every k, segment in segments { is_bridged_rightly(segment, stretches, shortest) } by {
    if segment.end != exact[k].end {
      (before, after) = (exact[k], exact[k + 1])
      prove every at in before.end..after.start { not hold(exact, at) }
    }
  }
}

proof fn all_short_gaps(
  segments: [Segment],
  exact: [Segment],
  stretches: [Stretch],
  shortest: Int,
) {
  require are_bridged(segments, exact, stretches, shortest)
  claim every stretch in stretches { take_up(segments, stretch) }
  claim fill_short_gaps(segments, stretches, shortest)

  prove every before in stretches {
    every after in stretches {
      every at in end_of(before)..start_of(after) {
        if are_close(before, after, shortest) { hold(segments, at) }
      }
    }
  } by {
    is_filled(segments, exact, stretches, shortest, before, after, at)
  }
}

proof fn is_filled(
  segments: [Segment],
  exact: [Segment],
  stretches: [Stretch],
  shortest: Int,
  before: Stretch,
  after: Stretch,
  at: Int,
) {
  require are_bridged(segments, exact, stretches, shortest)
  require stretches.has(before), stretches.has(after), are_close(before, after, shortest)
  require end_of(before) <= at < start_of(after)
  claim hold(segments, at)

  prove hold(exact, end_of(before) - 1) and hold(exact, start_of(after))

  if exact.find_last_where(segment => segment.start <= at) is some(k) {
    if exact[k].end <= at {
      prove is_charged_rightly(exact[k], stretches) and is_charged_rightly(exact[k + 1], stretches)
    }
  }
}

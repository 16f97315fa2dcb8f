// Cuts spans into the pieces that another list covers and the pieces that it doesn't.

import ./span { Point, Span }
import ./stretch { Stretch }

// One item's span, cut into pieces. Each list is in order, and covered and uncovered pieces take
// turns along the span. No piece is empty, so an instant has none.
pub data Coverage<P: Point> { covered: List<Span<P>> = [], uncovered: List<Span<P>> = [] }

// A gap between right stretches counts as covered if it has fewer steps than `shortest`.
pub fn coverage<P: Point>(lefts: [Stretch], rights: [Stretch], shortest: Int) -> List<Coverage<P>> {
  claim result.size == lefts.size
  claim every index, left in lefts { is_cut(result[index], left, left.end, rights, shortest) }

  blocks = merged(rights, shortest)
  lefts.map(left => cut<P>(left, blocks))
}

// All that the stretches cover, in order, as blocks with a gap between any two of a group.
// Gaps of fewer steps than `shortest` are filled in.
fn merged(stretches: [Stretch], shortest: Int) -> List<Stretch> {
  claim never panics
  claim terminates
  claim are_blocks(result)
  claim every group: Size {
    every position: Int {
      covers(result, group, position) == counts_as_covered(stretches, group, position, shortest)
    }
  }

  var sorted = stretches.filter(stretch => stretch.start < stretch.end)
  sorted.sort_by_int(stretch => stretch.start)
  sorted.sort_by_int(stretch => stretch.group)

  var blocks = List<Stretch>()
  for done, stretch in sorted {
    invariant every block in blocks {
      every later in sorted[done..] { (block.group, block.start) <= (later.group, later.start) }
    }

    invariant are_blocks(blocks)
    invariant every j in 0..blocks.size {
      every i in 0..j {
        if blocks[i].group == blocks[j].group { blocks[j].start - blocks[i].end >= shortest }
      }
    }

    invariant every earlier in sorted[..done] {
      any block in blocks {
        block.group == earlier.group and block.start <= earlier.start and earlier.end <= block.end
      }
    }

    invariant every block in blocks {
      any own in stretches {
        own.group == block.group and own.start < own.end and own.end == block.end
      }
    }

    invariant every block in blocks {
      every position in block.start..block.end {
        counts_as_covered(stretches, block.group, position, shortest)
      }
    }

    if edit blocks.last() is some(last)
        and last.group == stretch.group
        and i128(stretch.start) - last.end < max(shortest, 1) {
      last.end = max(last.end, stretch.end)
    } else {
      blocks.push(stretch)
    }
  }

  blocks
}

fn cut<P: Point>(stretch: Stretch, blocks: [Stretch]) -> Coverage<P> {
  proved require are_blocks(blocks)
  claim is_cut(result, stretch, stretch.end, blocks, 0)
  claim terminates

  var pieces = Coverage<P> {}, from = stretch.start

  // This is the first block that ends after `from`.
  var next = blocks.partition_point(block => (block.group, block.end) <= (stretch.group, from))
  while from < stretch.end {
    invariant stretch.start <= from <= stretch.end and 0 <= next <= blocks.size
    invariant every block in blocks[..next] {
      from == stretch.end or (block.group, block.end) <= (stretch.group, from)
    }

    invariant every block in blocks[next..] {
      from == stretch.end or (stretch.group, from) < (block.group, block.end)
    }

    invariant is_cut(pieces, stretch, from, blocks, 0)
    invariant from == stretch.end or every span in pieces.uncovered { span.end.position() < from }
    invariant from == stretch.end or every span in pieces.covered {
      span.end.position() <= from and every block in blocks[next..] {
        (stretch.group, span.end.position()) < (block.group, block.start)
      }
    }

    decreases blocks.size - next + Int(from < stretch.end)

    if blocks.get(next) is some(block)
        and block.group == stretch.group
        and block.start < stretch.end {
      if from < block.start { pieces.uncovered.push(piece<P>(from, block.start)) }
      end = min(block.end, stretch.end)
      pieces.covered.push(piece<P>(max(from, block.start), end))
      from = end
      next += 1
    } else {
      pieces.uncovered.push(piece<P>(from, stretch.end))
      from = stretch.end
    }
  }

  pieces
}

fn piece<P: Point>(start: Int, end: Int) -> Span<P> { Span { start: P.at(start), end: P.at(end) } }

pub spec fn covers(stretches: [Stretch], group: Int, position: Int) -> Bool {
  any stretch in stretches {
    stretch.group == group and stretch.start <= position < stretch.end
  }
}

// Whether the position is covered, or is between two stretches that are less than `shortest` apart.
pub spec fn counts_as_covered(
  stretches: [Stretch],
  group: Int,
  position: Int,
  shortest: Int,
) -> Bool {
  covers(stretches, group, position) or any before in stretches {
    any after in stretches {
      before.group == group
        and after.group == group
        and before.start < before.end <= position < after.start < after.end
        and after.start - before.end < shortest
    }
  }
}

spec fn are_blocks(blocks: [Stretch]) -> Bool {
  (every block in blocks { block.start < block.end }) and every j in 0..blocks.size {
    every i in 0..j {
      (blocks[i].group, blocks[i].end) < (blocks[j].group, blocks[j].start)
    }
  }
}

// The spans are in order, none is empty, and there's a gap between any two.
pub spec fn are_apart<P: Point>(spans: [Span<P>]) -> Bool {
  (every span in spans { span.start.position() < span.end.position() })
    and every j in 0..spans.size {
      every i in 0..j { spans[i].end.position() < spans[j].start.position() }
    }
}

// The stretch has been cut correctly from its start up to `end`, and there are no other pieces.
pub spec fn is_cut<P: Point>(
  pieces: Coverage<P>,
  stretch: Stretch,
  end: Int,
  others: [Stretch],
  shortest: Int,
) -> Bool {
  are_apart(pieces.covered) and are_apart(pieces.uncovered) and every position: Int {
    is_inside = stretch.start <= position < end
    is_covered = counts_as_covered(others, stretch.group, position, shortest)
    pieces.covered.count(span => span.holds(position)) == Int(is_inside and is_covered)
      and pieces.uncovered.count(span => span.holds(position)) == Int(is_inside and not is_covered)
  }
}

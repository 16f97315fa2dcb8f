// Cuts spans into the pieces that another list covers and the pieces that it doesn't.

import ./gaps { are_blocks, bridged_blocks, counts_as_covered, covers }
import ./span { Point, Span }
import ./stretch { Stretch }

// One item's span, cut into pieces. Each list is in order, and covered and uncovered pieces take
// turns along the span. No piece is empty, so an instant has none.
pub data Coverage<P: Point> { covered: List<Span<P>> = [], uncovered: List<Span<P>> = [] }

// A gap between right stretches counts as covered if it has fewer steps than `shortest`.
pub fn coverage<P: Point>(lefts: [Stretch], rights: [Stretch], shortest: Int) -> List<Coverage<P>> {
  claim result.size == lefts.size
  claim every index, left in lefts {
    is_cut(
      result[index],
      left,
      left.end,
      position => counts_as_covered(rights, left.group, position, shortest),
    )
  }

  blocks = bridged_blocks(rights, shortest)
  lefts.map(left => cut<P>(left, blocks))
}

// The blocks already have their short gaps filled in, so only what they include is covered.
fn cut<P: Point>(stretch: Stretch, blocks: [Stretch]) -> Coverage<P> {
  proved require are_blocks(blocks)
  claim is_cut(result, stretch, stretch.end, position => covers(blocks, stretch.group, position))
  claim terminates

  var pieces = Coverage<P> {}, from = stretch.start

  // This is the first block that ends after `from`.
  var next = blocks.partition_point(block => (block.group, block.end) <= (stretch.group, from))
  while from < stretch.end {
    invariant stretch.start <= from <= stretch.end and 0 <= next <= blocks.size
    invariant every block in blocks[..next] {
      from == stretch.end or (block.group, block.end) <= (stretch.group, from)
    }

    invariant every block in blocks[next..] {
      from == stretch.end or (stretch.group, from) < (block.group, block.end)
    }

    invariant is_cut(pieces, stretch, from, position => covers(blocks, stretch.group, position))
    invariant from == stretch.end or every span in pieces.uncovered { span.end.position() < from }
    invariant from == stretch.end or every span in pieces.covered {
      span.end.position() <= from and every block in blocks[next..] {
        (stretch.group, span.end.position()) < (block.group, block.start)
      }
    }

    decreases blocks.size - next + Int(from < stretch.end)

    if blocks.get(next) is some(block)
        and block.group == stretch.group
        and block.start < stretch.end {
      if from < block.start { pieces.uncovered.push(piece<P>(from, block.start)) }
      end = min(block.end, stretch.end)
      pieces.covered.push(piece<P>(max(from, block.start), end))
      from = end
      next += 1
    } else {
      pieces.uncovered.push(piece<P>(from, stretch.end))
      from = stretch.end
    }
  }

  pieces
}

fn piece<P: Point>(start: Int, end: Int) -> Span<P> { Span { start: P.at(start), end: P.at(end) } }

// The spans are in order, none is empty, and there's a gap between any two.
pub spec fn are_apart<P: Point>(spans: [Span<P>]) -> Bool {
  (every span in spans { span.start.position() < span.end.position() })
    and every j in 0..spans.size {
      every i in 0..j { spans[i].end.position() < spans[j].start.position() }
    }
}

// The stretch has been cut correctly from its start up to `end`, and there are no other pieces.
pub spec fn is_cut<P: Point>(
  pieces: Coverage<P>,
  stretch: Stretch,
  end: Int,
  is_covered: fn(Int) -> Bool,
) -> Bool {
  are_apart(pieces.covered) and are_apart(pieces.uncovered) and every position: Int {
    is_inside = stretch.start <= position < end
    pieces.covered.count(span => span.holds(position)) == Int(is_inside and is_covered(position))
      and pieces.uncovered.count(span => span.holds(position))
        == Int(is_inside and not is_covered(position))
  }
}

// Cuts spans into the pieces that another list covers and the pieces that it doesn't.

import ./span { Point, Span }
import ./stretch { Stretch }

// One item's span, cut into pieces. Each list is in order, and covered and uncovered pieces take
// turns along the span. No piece is empty, so an instant has none.
pub data Coverage<P: Point> { covered: List<Span<P>> = [], uncovered: List<Span<P>> = [] }

pub fn coverage<P: Point>(lefts: [Stretch], rights: [Stretch]) -> List<Coverage<P>> {
  blocks = merged(rights)
  lefts.map(left => cut<P>(left, blocks))
}

// All that the stretches cover, in order, as blocks with a gap between any two of a group.
fn merged(stretches: [Stretch]) -> List<Stretch> {
  var sorted = stretches.filter(stretch => stretch.start < stretch.end)
  sorted.sort_by_int(stretch => stretch.start)
  sorted.sort_by_int(stretch => stretch.group)

  var blocks = List<Stretch>()
  for stretch in sorted {
    if edit blocks.last() is some(last)
        and last.group == stretch.group
        and stretch.start <= last.end {
      last.end = max(last.end, stretch.end)
    } else {
      blocks.push(stretch)
    }
  }

  blocks
}

fn cut<P: Point>(stretch: Stretch, blocks: [Stretch]) -> Coverage<P> {
  var pieces = Coverage<P> {}, from = stretch.start

  // This is the first block that ends after `from`.
  var next = blocks.partition_point(block => (block.group, block.end) <= (stretch.group, from))
  while from < stretch.end {
    if blocks.get(next) is some(block)
        and block.group == stretch.group
        and block.start < stretch.end {
      if from < block.start { pieces.uncovered.push(piece<P>(from, block.start)) }
      end = min(block.end, stretch.end)
      pieces.covered.push(piece<P>(max(from, block.start), end))
      from = end
      next += 1
    } else {
      pieces.uncovered.push(piece<P>(from, stretch.end))
      from = stretch.end
    }
  }

  pieces
}

fn piece<P: Point>(start: Int, end: Int) -> Span<P> { Span { start: P.at(start), end: P.at(end) } }

// Fills in the short gaps between a list's pieces, for the totals.

import ./stretch { Stretch }
import ./timeline {
  Piece, are_in_order, end_of, hold, is_charged_rightly, pieces_of, start_of, take_up,
}

// The stretches' pieces, each made to run on through any gap after it that has fewer steps than
// `shortest`. So a gap is charged to the same stretch as the place just before it.
pub fn bridged_pieces(stretches: [Stretch], shortest: Int) -> List<Piece> {
  claim never panics
  claim terminates
  claim are_in_order(result)
  claim every piece in result { is_bridged_rightly(piece, stretches, shortest) }
  claim every stretch in stretches { take_up(result, stretch) }
  claim fill_short_gaps(result, stretches, shortest)

  var pieces = pieces_of(stretches)
  spec exact = pieces
  for next in 1..pieces.size {
    // Only the ends move, and each depends on just the piece that follows.
    invariant pieces.size == exact.size and every k, piece in pieces {
      piece.start == exact[k].start
        and piece.index == exact[k].index
        and piece.end
          == if k + 1 < next { bridged_end(exact, k, stretches, shortest) } else { exact[k].end }
    }

    (before, after) = (pieces[next - 1], pieces[next])

    // On the line, one group's end can be as little as a step from the next one's start.
    if after.start - before.end < shortest
        and stretches[before.index].group == stretches[after.index].group {
      pieces[next - 1].end = after.start
    }
  }

  proof only_short_gaps(pieces, exact, stretches, shortest)
  proof all_short_gaps(pieces, exact, stretches, shortest)
  pieces
}

// The piece is charged rightly up to the end of its own stretch, and any more of it is a short gap.
pub spec fn is_bridged_rightly(piece: Piece, stretches: [Stretch], shortest: Int) -> Bool {
  own = stretches.get(piece.index) else return false
  is_first = every index, other in stretches {
    if (start_of(other), index) < (start_of(own), piece.index) { end_of(other) <= piece.start }
  }

  is_gap = every other in stretches {
    other.start == other.end or end_of(other) <= end_of(own) or piece.end <= start_of(other)
  }

  is_short = any after in stretches {
    are_close(own, after, shortest) and start_of(after) == piece.end
  }

  start_of(own) <= piece.start < end_of(own) <= piece.end
    and is_first
    and (piece.end == end_of(own) or (is_gap and is_short))
}

pub spec fn fill_short_gaps(pieces: [Piece], stretches: [Stretch], shortest: Int) -> Bool {
  every before in stretches {
    every after in stretches {
      if are_close(before, after, shortest) {
        every at in end_of(before)..start_of(after) { hold(pieces, at) }
      }
    }
  }
}

pub spec fn are_close(before: Stretch, after: Stretch, shortest: Int) -> Bool {
  before.group == after.group
    and before.start < before.end < after.start < after.end
    and after.start - before.end < shortest
}

spec fn bridged_end(exact: [Piece], k: Int, stretches: [Stretch], shortest: Int) -> Int {
  before = exact.get(k) else return 0
  after = exact.get(k + 1) else return before.end
  is_short = after.start - before.end < shortest
    and stretches.get(before.index)?.group == stretches.get(after.index)?.group
  if is_short { after.start } else { before.end }
}

// `exact` is what `pieces_of` returned, and `pieces` is what the loop made of that.
spec fn are_bridged(pieces: [Piece], exact: [Piece], stretches: [Stretch], shortest: Int) -> Bool {
  are_in_order(exact)
    and (every piece in exact { is_charged_rightly(piece, stretches) })
    and (every stretch in stretches { take_up(exact, stretch) })
    and pieces.size == exact.size
    and every k, piece in pieces {
      piece.start == exact[k].start
        and piece.index == exact[k].index
        and piece.end == bridged_end(exact, k, stretches, shortest)
    }
}

proof fn only_short_gaps(pieces: [Piece], exact: [Piece], stretches: [Stretch], shortest: Int) {
  require are_bridged(pieces, exact, stretches, shortest)
  claim every k, piece in pieces { is_bridged_rightly(piece, stretches, shortest) } by {
    if piece.end != exact[k].end {
      (before, after) = (exact[k], exact[k + 1])
      prove every at in before.end..after.start { not hold(exact, at) }
    }
  }
}

proof fn all_short_gaps(pieces: [Piece], exact: [Piece], stretches: [Stretch], shortest: Int) {
  require are_bridged(pieces, exact, stretches, shortest)
  claim every stretch in stretches { take_up(pieces, stretch) }
  claim fill_short_gaps(pieces, stretches, shortest)

  prove every before in stretches {
    every after in stretches {
      every at in end_of(before)..start_of(after) {
        if are_close(before, after, shortest) { hold(pieces, at) }
      }
    }
  } by {
    is_filled(pieces, exact, stretches, shortest, before, after, at)
  }
}

proof fn is_filled(
  pieces: [Piece],
  exact: [Piece],
  stretches: [Stretch],
  shortest: Int,
  before: Stretch,
  after: Stretch,
  at: Int,
) {
  require are_bridged(pieces, exact, stretches, shortest)
  require stretches.has(before), stretches.has(after), are_close(before, after, shortest)
  require end_of(before) <= at < start_of(after)
  claim hold(pieces, at)

  prove hold(exact, end_of(before) - 1) and hold(exact, start_of(after))

  if exact.find_last_where(piece => piece.start <= at) is some(k) {
    if exact[k].end <= at {
      prove is_charged_rightly(exact[k], stretches) and is_charged_rightly(exact[k + 1], stretches)
    }
  }
}

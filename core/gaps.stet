// Fills in the short gaps between a list's pieces, for the totals.

import ./stretch { Stretch }
import ./timeline { Piece, pieces_of }

// The stretches' pieces, each made to run on through any gap after it that has fewer steps than
// `shortest`. So a gap is charged to the same stretch as the place just before it.
pub fn bridged_pieces(stretches: [Stretch], shortest: Int) -> List<Piece> {
  var pieces = pieces_of(stretches)
  for next in 1..pieces.size {
    (before, after) = (pieces[next - 1], pieces[next])

    // On the line, one group's end can be as little as a step from the next one's start.
    if after.start - before.end < shortest
        and stretches[before.index].group == stretches[after.index].group {
      pieces[next - 1].end = after.start
    }
  }

  pieces
}

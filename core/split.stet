// Splits a key's covered time by cause, in steps. A cause is known by the index of the first right
// item that has it.

import ./timeline { Piece, Timeline }

pub data Share { cause: Size, steps: i128 }

// What the right items cover, both as a whole and for each cause that any of it is charged to.
pub type Ledger { pub readonly cover: Timeline, causes: List<Size>, by_cause: Map<Size, Timeline> }

// `causes` has each right item's cause.
pub fn Ledger.new(take cover: Timeline, take causes: List<Size>) -> Ledger {
  var by_cause = Map<Size, Timeline>()
  for cause, pieces in cover.pieces.group_by(piece => causes[piece.index]) {
    by_cause[cause] = Timeline(pieces)
  }

  Ledger { cover, causes, by_cause }
}

// Each cause that's charged for any part of `own`, longest first, and then in order of cause.
pub fn Ledger.shares(self, own: [Piece]) -> List<Share> {
  var charged = Map<Size, i128>()
  for piece in own { @charge(piece, edit charged) }

  var shares = charged.map((cause, steps) => Share { cause, steps })
  shares.sort_by(share => (-share.steps, share.cause))
  shares
}

// This visits either the pieces that `own` meets or the causes, whichever there are fewer of.
fn Ledger.charge(self, own: Piece, edit charged: Map<Size, i128>) {
  (first, after) = @cover.met_by(own)
  if after - first <= @by_cause.size {
    for piece in @cover.pieces[first..after] {
      charged.get_or_insert(@causes[piece.index], 0) += piece.overlap(own)
    }
  } else {
    for cause, timeline in @by_cause {
      steps = timeline.time_in(own)
      if steps > 0 { charged.get_or_insert(cause, 0) += steps }
    }
  }
}

// Splits a key's covered time by cause, in steps. A cause is known by the index of the first right
// item that has it.

import ./measure { shared_is_counted, time_where }
import ./timeline { Piece, Timeline, all_shared, are_in_order, hold, only_those_met, shared }

pub data Share { cause: Size, steps: i128 }

// What the right items cover, both as a whole and for each cause that any of it is charged to.
pub type Ledger {
  pub readonly cover: Timeline,
  pub readonly causes: List<Size>,
  by_cause: Map<Size, Timeline>,
  // For each group, the causes that are charged any of its time.
  causes_in: List<List<Size>>,
}
  claim lists_every_cause(@causes_in, @cover.pieces, @causes)
  claim every listed in @causes_in {
    listed.all_distinct(cause => cause) and every cause in listed { @by_cause.has(cause) }
  }
  claim every cause, timeline in @by_cause {
    timeline.pieces == charged_to(cause, @cover.pieces, @causes)
  }

// `causes` has each right item's cause.
pub fn Ledger.new(take cover: Timeline, take causes: List<Size>) -> Ledger {
  proved require every piece in cover.pieces { piece.index < causes.size }
  proved require every cause in causes { cause < causes.size }
  claim never panics
  claim terminates
  claim identical(result.cover, cover) and result.causes == causes

  var by_cause = Map<Size, Timeline>()
  for cause, pieces in cover.pieces.group_by(piece => causes[piece.index]) {
    prove pieces == charged_to(cause, cover.pieces, causes)
    by_cause[cause] = Timeline(pieces)
  }

  causes_in = causes_by_group(cover.pieces, causes)
  Ledger { cover, causes, by_cause, causes_in }
}

// The result ends at the last group that has a piece. A set for each group would be simpler than a
// list, but makes the split slower if there are many groups or causes.
fn causes_by_group(pieces: [Piece], causes: [Size]) -> List<List<Size>> {
  proved require are_in_order(pieces), every piece in pieces { piece.index < causes.size }
  proved require every cause in causes { cause < causes.size }
  claim never panics
  claim terminates
  claim lists_every_cause(result, pieces, causes)
  claim every listed in result {
    listed.all_distinct(cause => cause) and every cause in listed {
      any piece in pieces { causes[piece.index] == cause }
    }
  }

  groups = if pieces.last() is some(last) { last.group() + 1 } else { 0 }
  var causes_in = List.filled(groups, List<Size>()), latest_group = List.filled(causes.size, -1)
  for done, piece in pieces {
    // The groups come in order, so a cause is new to this one unless it's the latest to list it.
    invariant every cause, latest in latest_group {
      (done == pieces.size or latest <= pieces[done].group())
        and (latest == -1 or (0 <= latest < groups and causes_in[latest].has(cause)))
    }

    invariant every group, listed in causes_in {
      listed.all_distinct(cause => cause)
        and every cause in listed { cause < causes.size and group <= latest_group[cause] }
    }

    (group, cause) = (piece.group(), causes[piece.index])
    if latest_group[cause] != group {
      latest_group[cause] = group
      causes_in[group].push(cause)
    }
  }

  causes_in
}

// Each cause that's charged for any part of `own`, longest first, and then in order of cause.
pub fn Ledger.shares(self, own: [Piece]) -> List<Share> {
  proved require are_in_order(own)
  claim never panics
  claim terminates
  claim every share in result {
    @causes.has(share.cause) and 0 < share.steps and share.steps == @time_charged(share.cause, own)
  }

  claim every cause in @causes {
    @time_charged(cause, own) == 0 or any share in result { share.cause == cause }
  }

  claim every share in result { share.steps <= result.sum(each => each.steps) }
  claim result.sum(share => share.steps) == time_where(own, at => hold(@cover.pieces, at))
  claim every j in 0..result.size {
    every i in 0..j {
      (-result[i].steps, result[i].cause) < (-result[j].steps, result[j].cause)
    }
  }

  var charged = Map<Size, i128>()
  for done, piece in own {
    invariant every cause, steps in charged {
      @causes.has(cause) and 0 < steps and (done == own.size or steps <= own[done].start)
    }

    invariant every cause: Size {
      (charged.get(cause) else 0) == @time_charged(cause, own[..done])
    }

    invariant charged.values().sum() == time_where(own[..done], at => hold(@cover.pieces, at))

    prove every cause: Size {
      @time_charged(cause, own[..done + 1])
        == @time_charged(cause, own[..done])
          + all_shared(charged_to(cause, @cover.pieces, @causes), piece)
    } by {
      shared_is_counted(charged_to(cause, @cover.pieces, @causes), piece)
    }

    proof shared_is_counted(@cover.pieces, piece)
    @charge(piece, edit charged)
  }

  var shares = charged.map((cause, steps) => Share { cause, steps })
  shares.sort_by(share => (-share.steps, share.cause))
  shares
}

// This visits either the pieces that `own` meets or its group's causes, whichever are fewer.
fn Ledger.charge(self, own: Piece, edit charged: Map<Size, i128>) {
  proved require every cause, steps in charged { @causes.has(cause) and 0 < steps <= own.start }
  claim never panics
  claim terminates
  claim every cause, steps in charged { @causes.has(cause) and 0 < steps <= own.end }
  claim every cause: Size {
    (charged.get(cause) else 0)
      == ((old charged).get(cause) else 0)
        + all_shared(charged_to(cause, @cover.pieces, @causes), own)
  }

  claim charged.values().sum() == (old charged).values().sum() + all_shared(@cover.pieces, own)

  own_causes = @causes_in.get(own.group()) else return
  (first, after) = @cover.met_by(own)
  if after - first <= own_causes.size {
    met = @cover.pieces[first..after]
    for done, piece in met {
      invariant every cause, steps in charged {
        @causes.has(cause)
          and 0 < steps <= own.end
          and (done == met.size or steps <= max(own.start, met[done].start))
      }

      invariant every cause: Size {
        (charged.get(cause) else 0)
          == ((old charged).get(cause) else 0)
            + met[..done].sum(each => part_for(cause, each, @causes, own))
      }

      invariant charged.values().sum()
        == (old charged).values().sum() + all_shared(met[..done], own)

      charged.get_or_insert(@causes[piece.index], 0) += piece.overlap(own)
    }

    proof only_those_met(@cover.pieces, first, after, piece => shared(piece, own))
    prove every cause: Size {
      met.sum(each => part_for(cause, each, @causes, own))
        == all_shared(charged_to(cause, @cover.pieces, @causes), own)
    } by {
      only_those_met(@cover.pieces, first, after, each => part_for(cause, each, @causes, own))
      parts_add_up(cause, @cover.pieces, @causes, own)
    }
  } else {
    for done, cause in own_causes {
      invariant every each, steps in charged { @causes.has(each) and 0 < steps <= own.end }
      invariant every each: Size {
        (charged.get(each) else 0)
          == ((old charged).get(each) else 0)
            + (if own_causes[..done].has(each) {
              all_shared(charged_to(each, @cover.pieces, @causes), own)
            } else {
              0
            })
      }

      invariant charged.values().sum()
        == (old charged).values().sum() + shared_by(own_causes[..done], @cover.pieces, @causes, own)

      timeline = @by_cause.get(cause) else panic("each cause that's charged has a timeline")
      proof shared_is_counted(timeline.pieces, own)
      proof one_more_cause(own_causes[..done], cause, @cover.pieces, @causes, own)
      steps = timeline.time_in(own)
      if steps > 0 { charged.get_or_insert(cause, 0) += steps }
    }

    prove shared_by(own_causes, @cover.pieces, @causes, own) == all_shared(@cover.pieces, own)
  }
}

pub spec fn charged_to(cause: Size, pieces: [Piece], causes: [Size]) -> List<Piece> {
  pieces.filter(piece => causes.get(piece.index) == cause)
}

pub spec fn Ledger.time_charged(self, cause: Size, own: [Piece]) -> Int {
  time_where(own, at => hold(charged_to(cause, @cover.pieces, @causes), at))
}

// Each piece's cause is in the list for its group.
spec fn lists_every_cause(causes_in: [List<Size>], pieces: [Piece], causes: [Size]) -> Bool {
  every piece in pieces {
    causes.get(piece.index) is some(cause)
      and causes_in.get(piece.group()) is some(listed)
      and listed.has(cause)
  }
}

spec fn part_for(cause: Size, piece: Piece, causes: [Size], own: Piece) -> Int {
  if causes.get(piece.index) == cause { shared(piece, own) } else { 0 }
}

// How much of `own` is charged to any of the listed causes.
spec fn shared_by(listed: [Size], pieces: [Piece], causes: [Size], own: Piece) -> Int {
  pieces.sum(piece => if causes.get(piece.index) is some(cause) and listed.has(cause) {
    shared(piece, own)
  } else {
    0
  })
}

proof fn parts_add_up(cause: Size, pieces: [Piece], causes: [Size], own: Piece) {
  claim pieces.sum(each => part_for(cause, each, causes, own))
    == all_shared(charged_to(cause, pieces, causes), own)

  if pieces.size > 0 { parts_add_up(cause, pieces[..pieces.size - 1], causes, own) }
}

proof fn one_more_cause(listed: [Size], cause: Size, pieces: [Piece], causes: [Size], own: Piece) {
  require not listed.has(cause)
  claim shared_by(listed + [cause], pieces, causes, own)
    == shared_by(listed, pieces, causes, own) + all_shared(charged_to(cause, pieces, causes), own)

  if pieces.size > 0 {
    one_more_cause(listed, cause, pieces[..pieces.size - 1], causes, own)
  }
}

// Measures the time that a list's spans take up, counting it once however many of them include it.

import ./stretch { Stretch }

// The groups lie one after another along a single line, each with room for every Int. So spans of
// different groups never overlap there, and no total is greater than the line is long.
pub type Place = i128 where 0 <= it <= 1 << 121

fn place(group: Size, position: Int) -> Place { i128(group) * (1 << 64) + (1 << 63) + position }

fn group_at(at: Place) -> Int { Int(at >> 64) }

// A part of one group's line, which belongs to the item at `index` in its list.
pub data Piece { start: Place, end: Place, index: Size }
  where start < end, group_at(start) == group_at(end)

pub fn Piece.group(self) -> Int { group_at(@start) }

pub fn Piece.length(self) -> i128 { @end - @start }

pub fn Piece.overlap(self, other: Piece) -> i128 {
  max(min(@end, other.end) - max(@start, other.start), 0)
}

// All that the stretches cover, in order, as pieces that don't overlap. Where several stretches
// cover a place, it goes to the one that started first, and a tie goes to the lowest index.
pub fn pieces_of(stretches: [Stretch]) -> List<Piece> {
  claim never panics
  claim terminates
  claim are_in_order(result)
  claim every piece in result { is_charged_rightly(piece, stretches) }
  claim every stretch in stretches { take_up(result, stretch) }

  order = by_start(stretches)
  var pieces = List<Piece>(), reached: Place = 0
  for done, index in order {
    invariant are_in_order(pieces) and every piece in pieces { piece.end <= reached }
    invariant every k in 0..done {
      end_of(stretches[order[k]]) <= max(reached, start_of(stretches[order[k]]))
    }

    // Starts only rise, so there's no gap between a later one and the place that's been reached.
    invariant every k in done..order.size {
      every at in start_of(stretches[order[k]])..reached { hold(pieces, at) }
    }

    invariant every k in 0..done { take_up(pieces, stretches[order[k]]) }

    stretch = stretches[index]
    start = max(place(stretch.group, stretch.start), reached)
    end = place(stretch.group, stretch.end)
    if start < end {
      pieces.push(Piece { start, end, index })
      reached = end
    }
  }

  pieces
}

// Every index, in order of where its stretch starts on the line, and then of index.
fn by_start(stretches: [Stretch]) -> List<Size> {
  claim never panics
  claim terminates
  claim every index in result { index < stretches.size }
  claim every index in 0..stretches.size { result.has(index) }
  claim every j in 0..result.size {
    every i in 0..j {
      (start_of(stretches[result[i]]), result[i]) < (start_of(stretches[result[j]]), result[j])
    }
  }

  var order = List<Size>.filled_by(stretches.size, index => index)
  order.sort_by_int(index => stretches[index].start)
  order.sort_by_int(index => stretches[index].group)
  order
}

// Pieces that are in order and don't overlap. `running[n]` is the length of the first n of them.
pub type Timeline { pub readonly pieces: List<Piece>, running: List<Place> }
  where running.size == pieces.size + 1
  claim are_in_order(@pieces)
  claim every n, piece in @pieces { @running[n + 1] == @running[n] + piece.end - piece.start }

pub fn Timeline.new(take pieces: List<Piece>) -> Timeline {
  proved require are_in_order(pieces)
  claim never panics
  claim terminates
  claim result.pieces == pieces

  var running: List<Place> = [0]
  for done, piece in pieces {
    invariant done == pieces.size or running[done] <= pieces[done].start

    running.push(running[done] + piece.length())
  }

  Timeline { pieces, running }
}

// The pieces that overlap `other` are those from the first of these indexes up to the second.
pub fn Timeline.met_by(self, other: Piece) -> (Size, Size) {
  claim never panics
  claim terminates
  claim result.0 <= result.1 <= @pieces.size
  claim every index, piece in @pieces {
    (result.0 <= index < result.1) == (shared(piece, other) > 0)
  }

  // The second search could start at `first`, but this way it follows the first through the cache.
  first = @pieces.partition_point(piece => piece.end <= other.start)
  (first, @pieces.partition_point(piece => piece.start < other.end))
}

// How much of `other` the pieces cover. It only visits the first and last of those that it meets.
pub fn Timeline.time_in(self, other: Piece) -> i128 {
  claim never panics
  claim terminates
  claim result == all_shared(@pieces, other)

  (first, after) = @met_by(other)
  proof only_those_met(@pieces, first, after, piece => shared(piece, other))
  if first == after { return 0 }

  proof adds_up(self, first, after, other)
  too_early = max(other.start - @pieces[first].start, 0)
  too_late = max(@pieces[after - 1].end - other.end, 0)
  @running[after] - @running[first] - too_early - too_late
}

pub spec fn place_of(group: Int, position: Int) -> Int { group * (1 << 64) + (1 << 63) + position }
pub spec fn start_of(stretch: Stretch) -> Int { place_of(stretch.group, stretch.start) }
pub spec fn end_of(stretch: Stretch) -> Int { place_of(stretch.group, stretch.end) }

pub spec fn are_in_order(pieces: [Piece]) -> Bool {
  every j in 0..pieces.size {
    every i in 0..j { pieces[i].end <= pieces[j].start }
  }
}

pub spec fn hold(pieces: [Piece], at: Int) -> Bool {
  any piece in pieces { piece.start <= at < piece.end }
}

pub spec fn take_up(pieces: [Piece], stretch: Stretch) -> Bool {
  every at in start_of(stretch)..end_of(stretch) { hold(pieces, at) }
}

// The piece is the last part of its own stretch, and every stretch that comes before that one has
// ended.
pub spec fn is_charged_rightly(piece: Piece, stretches: [Stretch]) -> Bool {
  stretches.get(piece.index) is some(own)
    and start_of(own) <= piece.start
    and piece.end == end_of(own)
    and every index, other in stretches {
      if (start_of(other), index) < (start_of(own), piece.index) { end_of(other) <= piece.start }
    }
}

pub spec fn shared(a: Piece, b: Piece) -> Int { max(min(a.end, b.end) - max(a.start, b.start), 0) }

pub spec fn all_shared(pieces: [Piece], other: Piece) -> Int {
  pieces.sum(piece => shared(piece, other))
}

pub proof fn only_those_met(pieces: [Piece], first: Int, after: Int, amount: fn(Piece) -> Int) {
  require 0 <= first <= after <= pieces.size
  require every index, piece in pieces { first <= index < after or amount(piece) == 0 }
  claim pieces.sum(amount) == pieces[first..after].sum(amount)
}

// Of a run of pieces that all meet `other`, only the first and the last can reach outside it.
proof fn adds_up(line: Timeline, first: Int, after: Int, other: Piece) {
  require 0 <= first < after <= line.pieces.size
  require every index in first..after { shared(line.pieces[index], other) > 0 }
  decreases after
  claim all_shared(line.pieces[first..after], other)
    == line.running[after]
      - line.running[first]
      - max(other.start - line.pieces[first].start, 0)
      - max(line.pieces[after - 1].end - other.end, 0)

  if first + 1 < after { adds_up(line, first, after - 1, other) }
}

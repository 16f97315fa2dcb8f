// Measures the time that a list's spans take up, counting it once however many of them include it.

import ./stretch { Stretch }

// The groups lie one after another along a single line, each with room for every Int. So spans of
// different groups never overlap there, and no total is greater than the line is long.
pub type Place = i128 where 0 <= it <= 1 << 121

fn place(group: Size, position: Int) -> Place { i128(group) * (1 << 64) + (1 << 63) + position }

// A part of the line, which belongs to the item at `index` in its list.
pub data Piece { start: Place, end: Place, index: Size } where start < end

pub fn Piece.length(self) -> i128 { @end - @start }

pub fn Piece.overlap(self, other: Piece) -> i128 {
  max(min(@end, other.end) - max(@start, other.start), 0)
}

// All that the stretches cover, in order, as pieces that don't overlap. Where several stretches
// cover a place, it goes to the one that started first, and a tie goes to the lowest index.
pub fn pieces_of(stretches: [Stretch]) -> List<Piece> {
  var order = List<Size>.filled_by(stretches.size, index => index)
  order.sort_by_int(index => stretches[index].start)
  order.sort_by_int(index => stretches[index].group)

  var pieces = List<Piece>(), reached: Place = 0
  for index in order {
    stretch = stretches[index]
    start = max(place(stretch.group, stretch.start), reached)
    end = place(stretch.group, stretch.end)
    if start < end {
      pieces.push(Piece { start, end, index })
      reached = end
    }
  }

  pieces
}

// Pieces that are in order and don't overlap. `running[n]` is the length of the first n of them.
pub type Timeline { pub readonly pieces: List<Piece>, running: List<i128> }
  where running.size == pieces.size + 1

pub fn Timeline.new(take pieces: List<Piece>) -> Timeline {
  var running: List<i128> = [0]
  for done, piece in pieces { running.push(running[done] + piece.length()) }
  Timeline { pieces, running }
}

// The pieces that overlap `other` are those from the first of these indexes up to the second.
pub fn Timeline.met_by(self, other: Piece) -> (Size, Size) {
  // The second search could start at `first`, but this way it follows the first through the cache.
  first = @pieces.partition_point(piece => piece.end <= other.start)
  (first, @pieces.partition_point(piece => piece.start < other.end))
}

// How much of `other` the pieces cover. It only visits the first and last of those that it meets.
pub fn Timeline.time_in(self, other: Piece) -> i128 {
  (first, after) = @met_by(other)
  if first == after { return 0 }

  too_early = max(other.start - @pieces[first].start, 0)
  too_late = max(@pieces[after - 1].end - other.end, 0)
  @running[after] - @running[first] - too_early - too_late
}

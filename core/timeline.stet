// Measures the time that a list's spans take up, counting it once however many of them include it.

import ./stretch { Stretch }

// The groups lie one after another along a single line, each with room for every Int. So spans of
// different groups never overlap there, and no total is greater than the line is long.
pub type Place = i128 where 0 <= it <= line_length

// Each group takes up 2^64 places. Its number is a Size, so there are fewer than 2^57 groups.
pub const line_length: i128 = 1 << 121

fn place(group: Size, position: Int) -> Place { i128(group) * (1 << 64) + (1 << 63) + position }

fn group_at(at: Place) -> Int { Int(at >> 64) }

// A part of one group's line, which belongs to the item at `index` in its list. Callers never see
// one. The pieces that `coverage` returns are Spans.
pub data Segment { start: Place, end: Place, index: Size }
  where start < end, group_at(start) == group_at(end)

pub fn Segment.group(self) -> Int { group_at(@start) }

pub fn Segment.length(self) -> i128 { @end - @start }

pub fn Segment.overlap(self, other: Segment) -> i128 {
  max(min(@end, other.end) - max(@start, other.start), 0)
}

// All that the stretches cover, in order, as segments that don't overlap. Where several stretches
// cover a place, it goes to the one that started first, and a tie goes to the lowest index.
pub fn segments_of(stretches: [Stretch]) -> List<Segment> {
  claim never panics
  claim terminates
  claim are_in_order(result)
  claim every segment in result { is_charged_rightly(segment, stretches) }
  claim every stretch in stretches { take_up(result, stretch) }

  order = by_start(stretches)
  var segments = List<Segment>(), reached: Place = 0
  for done, index in order {
    invariant are_in_order(segments) and every segment in segments { segment.end <= reached }
    invariant every k in 0..done {
      end_of(stretches[order[k]]) <= max(reached, start_of(stretches[order[k]]))
    }

    // Starts only rise, so there's no gap between a later one and the place that's been reached.
    invariant every k in done..order.size {
      every at in start_of(stretches[order[k]])..reached { hold(segments, at) }
    }

    invariant every k in 0..done { take_up(segments, stretches[order[k]]) }

    stretch = stretches[index]
    start = max(place(stretch.group, stretch.start), reached)
    end = place(stretch.group, stretch.end)
    if start < end {
      segments.push(Segment { start, end, index })
      reached = end
    }
  }

  segments
}

// Every index, in order of where its stretch starts on the line, and then of index.
fn by_start(stretches: [Stretch]) -> List<Size> {
  claim never panics
  claim terminates
  claim every index in result { index < stretches.size }
  claim every index in 0..stretches.size { result.has(index) }
  claim every j in 0..result.size {
    every i in 0..j {
      (start_of(stretches[result[i]]), result[i]) < (start_of(stretches[result[j]]), result[j])
    }
  }

  var order = List<Size>.filled_by(stretches.size, index => index)
  order.sort_by_int(index => stretches[index].start)
  order.sort_by_int(index => stretches[index].group)
  order
}

// Segments that are in order and don't overlap. `running[n]` is the length of the first n of them.
pub type Timeline { pub readonly segments: List<Segment>, running: List<Place> }
  where running.size == segments.size + 1
  claim are_in_order(@segments)
  claim every n, segment in @segments {
    @running[n + 1] == @running[n] + segment.end - segment.start
  }

pub fn Timeline.new(take segments: List<Segment>) -> Timeline {
  proved require are_in_order(segments)
  claim never panics
  claim terminates
  claim result.segments == segments

  var running: List<Place> = [0]
  for done, segment in segments {
    invariant done == segments.size or running[done] <= segments[done].start

    running.push(running[done] + segment.length())
  }

  Timeline { segments, running }
}

// The segments that overlap `other` are those from the first of these indexes up to the second.
pub fn Timeline.met_by(self, other: Segment) -> (Size, Size) {
  claim never panics
  claim terminates
  claim result.0 <= result.1 <= @segments.size
  claim every index, segment in @segments {
    (result.0 <= index < result.1) == (shared(segment, other) > 0)
  }

  // The second search could start at `first`, but this way it follows the first through the cache.
  first = @segments.partition_point(segment => segment.end <= other.start)
  (first, @segments.partition_point(segment => segment.start < other.end))
}

// How much of `other` the segments cover. It only visits the first and last of those that it meets.
pub fn Timeline.time_in(self, other: Segment) -> i128 {
  claim never panics
  claim terminates
  claim result == all_shared(@segments, other)

  (first, after) = @met_by(other)
  proof only_those_met(@segments, first, after, segment => shared(segment, other))
  if first == after { return 0 }

  proof adds_up(self, first, after, other)
  too_early = max(other.start - @segments[first].start, 0)
  too_late = max(@segments[after - 1].end - other.end, 0)
  @running[after] - @running[first] - too_early - too_late
}

pub spec fn place_of(group: Int, position: Int) -> Int { group * (1 << 64) + (1 << 63) + position }
pub spec fn start_of(stretch: Stretch) -> Int { place_of(stretch.group, stretch.start) }
pub spec fn end_of(stretch: Stretch) -> Int { place_of(stretch.group, stretch.end) }

pub spec fn are_in_order(segments: [Segment]) -> Bool {
  every j in 0..segments.size {
    every i in 0..j { segments[i].end <= segments[j].start }
  }
}

pub spec fn hold(segments: [Segment], at: Int) -> Bool {
  any segment in segments { segment.start <= at < segment.end }
}

pub spec fn take_up(segments: [Segment], stretch: Stretch) -> Bool {
  every at in start_of(stretch)..end_of(stretch) { hold(segments, at) }
}

// The segment is the last part of its own stretch, and every stretch that comes before that one has
// ended.
pub spec fn is_charged_rightly(segment: Segment, stretches: [Stretch]) -> Bool {
  stretches.get(segment.index) is some(own)
    and start_of(own) <= segment.start
    and segment.end == end_of(own)
    and every index, other in stretches {
      if (start_of(other), index) < (start_of(own), segment.index) {
        end_of(other) <= segment.start
      }
    }
}

pub spec fn shared(a: Segment, b: Segment) -> Int {
  max(min(a.end, b.end) - max(a.start, b.start), 0)
}

pub spec fn all_shared(segments: [Segment], other: Segment) -> Int {
  segments.sum(segment => shared(segment, other))
}

pub proof fn only_those_met(
  segments: [Segment],
  first: Int,
  after: Int,
  amount: fn(Segment) -> Int,
) {
  require 0 <= first <= after <= segments.size
  require every index, segment in segments { first <= index < after or amount(segment) == 0 }
  claim segments.sum(amount) == segments[first..after].sum(amount)
}

// Of a run of segments that all meet `other`, only the first and the last can reach outside it.
proof fn adds_up(line: Timeline, first: Int, after: Int, other: Segment) {
  require 0 <= first < after <= line.segments.size
  require every index in first..after { shared(line.segments[index], other) > 0 }
  decreases after
  claim all_shared(line.segments[first..after], other)
    == line.running[after]
      - line.running[first]
      - max(other.start - line.segments[first].start, 0)
      - max(line.segments[after - 1].end - other.end, 0)

  if first + 1 < after { adds_up(line, first, after - 1, other) }
}

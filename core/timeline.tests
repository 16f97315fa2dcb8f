fn stretch(start: Int, end: Int, group: Size = 0) -> Stretch { Stretch { group, start, end } }

fn segment(start: Int, end: Int, index: Size = 0) -> Segment {
  Segment { start: place(0, start), end: place(0, end), index }
}

test "shared time goes to the stretch that started first, and then to the lowest index" {
  stretches = [stretch(5, 9), stretch(4, 8), stretch(11, 13), stretch(11, 14), stretch(12, 13)]
  expect segments_of(stretches)
    == [segment(4, 8, 1), segment(8, 9, 0), segment(11, 13, 2), segment(13, 14, 3)]
}

test "an instant has no segment" {
  expect segments_of([stretch(3, 3), stretch(3, 5), stretch(4, 4)]) == [segment(3, 5, 1)]
}

test "groups don't overlap, even if each takes up every Int" {
  stretches = [0, 1, 1 << 56].map(group => stretch(Int.min_value(), Int.max_value(), group))
  expect segments_of(stretches).map(each => each.length()) == stretches.map(each => each.length())
}

test "a timeline measures the part of any segment that it covers" {
  timeline = Timeline([segment(1, 3), segment(3, 4), segment(6, 9), segment(10, 11)])
  steps = [1, 2, 3, 6, 7, 8, 10]
  for end in 0..=12 {
    for start in 0..end {
      expect timeline.time_in(segment(start, end)) == steps.count(step => start <= step < end)
    }
  }
}

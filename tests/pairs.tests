import spanjoin { NegativeMinimum, Pair, Span, grouped_spans, spans }
import ./helpers { march }
import ./inputs { item, read_items }

fn pair(left: Size, right: Size, start: Int, end: Int) -> Pair<Int> {
  Pair { left, right, shared: Span { start, end } }
}

test "unsorted lists give their pairs in order of index, with what they share" {
  shifts = read_items([item(14, 22), item(6, 14)])
  outages = read_items([item(21, 23), item(13, 15), item(2, 3)])
  expect shifts.pairs(outages) == [pair(0, 0, 21, 22), pair(0, 1, 14, 15), pair(1, 1, 13, 14)]
}

test "spans that only touch match only when asked" {
  middle = read_items([item(5, 8)])
  neighbors = read_items([item(0, 5), item(8, 9), item(9, 10)])
  expect middle.pairs(neighbors) == []
  expect middle.pairs(neighbors, touching: true) == [pair(0, 0, 5, 5), pair(0, 1, 8, 8)]
}

test "equal items are separate items" {
  twins = read_items([item(1, 2), item(1, 2)])
  expect twins.pairs(twins).map(each => (each.left, each.right)) == [(0, 0), (0, 1), (1, 0), (1, 1)]
}

test "a negative minimum is refused, even with nothing to join" {
  expect read_items([]).pairs(read_items([]), :shares_at_least(-1)) fails NegativeMinimum {}
}

test "only equal groups match, and none is a group like any other" {
  left_sites: List<Text?> = ["mill", "dock", none]
  right_sites: List<Text?> = [none, "yard", "mill"]
  left = grouped_spans(left_sites, _ => 0, _ => 1, site => site)
  right = grouped_spans(right_sites, _ => 0, _ => 1, site => site)
  expect left.pairs(right) == [pair(0, 2, 0, 1), pair(2, 0, 0, 1)]
}

test "moments are joined to the microsecond" {
  noon = Moment.epoch() + 12h
  shifts = spans([noon], start => start, start => start + 8h)
  outages = spans([30m - 1us, 30m], _ => noon - 1h, lasting => noon + lasting)
  expect shifts.pairs(outages, :shares_at_least(30m))
    == [Pair { left: 0, right: 1, shared: Span { start: noon, end: noon + 30m } }]
}

test "dates are joined by the day" {
  stays = spans([(1, 8), (6, 7)], stay => march(stay.0), stay => march(stay.1))
  works = spans([(5, 20)], work => march(work.0), work => march(work.1))
  expect stays.pairs(works, :shares_at_least(3))
    == [Pair { left: 0, right: 0, shared: Span { start: march(5), end: march(8) } }]
}

import spanjoin { Coverage, Span, shortest_gap, spans }
import ./helpers { span }
import ./inputs { Item, Sketch, item, items_of, long_lists, read_items, small_spans }
import ./model { plain_coverage }

// How the span from 10 to 20 is cut.
fn cut_by(rights: [Item]) -> Coverage<Int> {
  read_items([item(10, 20)]).coverage(read_items(rights))[0]
}

test "a span is cut into covered and uncovered pieces" {
  expect cut_by([item(18, 30), item(12, 15)])
    == Coverage { covered: [span(12, 15), span(18, 20)], uncovered: [span(10, 12), span(15, 18)] }
}

test "spans that overlap or touch each other cover as one" {
  expect cut_by([item(15, 25), item(11, 12), item(0, 13), item(13, 15)])
    == Coverage { covered: [span(10, 20)] }
}

test "a neighbor, an instant and another group cover nothing" {
  expect cut_by([item(0, 10), item(20, 30), item(15, 15), item(10, 20, group: 1)])
    == Coverage { uncovered: [span(10, 20)] }
}

test "an instant has no pieces" {
  expect read_items([item(3, 3)]).coverage(read_items([item(0, 9)])) == [Coverage<Int> {}]
}

test "pieces are in the caller's own type" {
  noon = Moment.epoch() + 12h
  shifts = spans([noon], start => start, start => start + 8h)
  outages = spans([noon - 1h], start => start, start => start + 3h)
  expect shifts.coverage(outages)[0].uncovered == [Span { start: noon + 2h, end: noon + 8h }]
}

fn agrees_with_model(lefts: [Item], rights: [Item]) {
  (left, right) = (read_items(lefts), read_items(rights))
  expect left.coverage(right) == left.coverage(right, shortest_gap(0))
  for shortest in [0, 1, 2, 3, 7, Int.max_value()] {
    found = left.coverage(right, shortest_gap(shortest))
    expect found == lefts.map(each => plain_coverage(each, rights, shortest))
    rebuilds_spans(found, lefts)
  }
}

// Laid end to end, the pieces give back the span.
fn rebuilds_spans(found: [Coverage<Int>], lefts: [Item]) {
  for index, left in lefts {
    var reached = left.start
    for piece in (found[index].covered + found[index].uncovered).sorted_by(each => each.start) {
      expect piece.start == reached and piece.end > reached
      reached = piece.end
    }

    expect reached == left.end
  }
}

test "any two small spans cover as the model says" {
  all = small_spans()
  for first in all {
    for second in all { agrees_with_model(all, [first, second]) }
  }
}

test "short lists cover as the model says" (lefts: List<Sketch>, rights: List<Sketch>) {
  agrees_with_model(items_of(lefts), items_of(rights))
}

test "long lists cover as the model says" {
  (lefts, rights) = long_lists(u64(each(0..10)))
  agrees_with_model(lefts, rights)
}

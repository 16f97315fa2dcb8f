import spanjoin { Coverage, Span, spans }
import ./helpers { span }
import ./inputs { Item, item, read_items }

// How the span from 10 to 20 is cut.
fn cut_by(rights: [Item]) -> Coverage<Int> {
  read_items([item(10, 20)]).coverage(read_items(rights))[0]
}

test "a span is cut into covered and uncovered pieces" {
  expect cut_by([item(18, 30), item(12, 15)])
    == Coverage { covered: [span(12, 15), span(18, 20)], uncovered: [span(10, 12), span(15, 18)] }
}

test "spans that overlap or touch each other cover as one" {
  expect cut_by([item(15, 25), item(11, 12), item(0, 13), item(13, 15)])
    == Coverage { covered: [span(10, 20)] }
}

test "a neighbor, an instant and another group cover nothing" {
  expect cut_by([item(0, 10), item(20, 30), item(15, 15), item(10, 20, group: 1)])
    == Coverage { uncovered: [span(10, 20)] }
}

test "an instant has no pieces" {
  expect read_items([item(3, 3)]).coverage(read_items([item(0, 9)])) == [Coverage<Int> {}]
}

test "pieces are in the caller's own type" {
  noon = Moment.epoch() + 12h
  shifts = spans([noon], start => start, start => start + 8h)
  outages = spans([noon - 1h], start => start, start => start + 3h)
  expect shifts.coverage(outages)[0].uncovered == [Span { start: noon + 2h, end: noon + 8h }]
}

import spanjoin { NegativeMinimum, Pair, Rule, Span, spans }
import ./inputs { Item, item, read_items }

test "each item gets the pair that shares the most, or none" {
  shifts = read_items([item(6, 14), item(30, 40)])
  outages = read_items([item(0, 8), item(9, 10), item(11, 20)])
  expect shifts.largest_overlaps(outages)
    == [Pair { left: 0, right: 2, shared: Span { start: 11, end: 14 } }, none]

  expect shifts.largest_overlaps(outages, :shares_at_least(-1)) fails NegativeMinimum {}
}

// The index of the largest overlap of the span from 10 to 20.
fn winner(rights: [Item], rule: Rule<Int> = :overlaps, touching: Bool = false) -> Size? {
  read_items([item(10, 20)]).largest_overlaps(read_items(rights), rule, touching)[0]?.right
}

test "a tie goes to the first in the list" {
  expect winner([item(17, 30), item(12, 15), item(0, 13)]) == 0
  expect winner([item(0, 13), item(12, 15), item(17, 30)]) == 0
  expect winner([item(11, 19), item(10, 20), item(0, 99)]) == 1
}

test "only a match can win" {
  expect winner([item(0, 19), item(12, 13)], :contains) == 1
  expect winner([item(0, 19), item(12, 13)], :shares_at_least(10)) is none
  expect winner([item(20, 30), item(15, 15)]) == 1
  expect winner([item(20, 30), item(15, 15)], touching: true) == 0
}

test "in a list that's joined to itself, an earlier twin wins, and a touch if nothing else can" {
  all = spans([(0, 10), (0, 10), (2, 5), (10, 10)], each => each.0, each => each.1)
  expect all.largest_overlaps(all, :contains).map(pair => pair?.right) == [0, 0, 2, none]
  expect all.largest_overlaps(all, :contains, touching: true).map(pair => pair?.right)
    == [0, 0, 2, 3]
}

import spanjoin { NegativeMinimum, spans }
import ./inputs { item, read_items }

test "each item gets a count, even if it has no matches" {
  shifts = read_items([item(14, 22), item(6, 14), item(23, 24), item(6, 14, group: 1)])
  outages = read_items([item(21, 23), item(13, 15), item(2, 3)])
  expect shifts.counts(outages) == [2, 1, 0, 0]
  expect shifts.counts(outages, touching: true) == [2, 1, 1, 0]
  expect outages.counts(shifts) == [1, 2, 0]
  expect shifts.counts(outages, :shares_at_least(-1)) fails NegativeMinimum {}
}

test "a list that's joined to itself counts its twins, and its touches if asked" {
  all = spans([(0, 10), (0, 10), (2, 5), (10, 10)], each => each.0, each => each.1)
  expect all.counts(all, :contains) == [3, 3, 1, 0]
  expect all.counts(all, :contains, touching: true) == [4, 4, 1, 1]
}

// Checks that each call takes about n log n steps. In a test, a limit on CPU time is measured by
// counting calls and passes of loops, so these give the same verdict on any machine.

import random
import spanjoin { Rule, Spans, shortest_gap }
import tasks
import ./inputs { Item, item, read_items }

const log_size = 15
const size = 1 << log_size

// This is two to three times what a sweep needs, and a small part of what it would take to look at
// every combination.
const limit_for_a_sweep = 120us * size * log_size / 1000

// The test fails if the work takes too many steps.
fn within_sweeps<R: Copy + Owned, E: Copy>(sweeps: Int, work: concurrent fn() -> R fails E) -> R {
  tasks.isolated(limits: tasks.Limits { cpu: :total(limit_for_a_sweep * sweeps) }, work)
}

type Shape =
  // No two items of a list overlap.
  | apart
  // The same, except that one of them runs past all the others.
  | one_long
  // All the spans are equal, but no two items of a list are in the same group.
  | grouped
  // Every span overlaps every other, and none is inside another.
  | staggered
  // Of any two spans, one is inside the other.
  | nested
  | equal
  // Every left span ends where every right one starts.
  | back_to_back
  // Every left span is an instant at the start of every right one.
  | on_edge

// The left and right items at `i`, before the lists are shuffled.
fn items_at(shape: Shape, i: Int) -> (Item, Item) {
  match shape {
    :apart => both(item(10 * i, 10 * i + 5))
    :one_long => both(item(10 * i, if i == 0 { 10 * size } else { 10 * i + 5 }))
    :grouped => both(item(0, 5, group: i))
    :staggered => both(item(i, i + size))
    :nested => both(item(i, 2 * size - i))
    :equal => both(item(0, size))
    :back_to_back => (item(-1 - i, 0), item(0, 1 + i))
    :on_edge => (item(0, 0), item(0, 1 + i))
  }
}

fn both(one: Item) -> (Item, Item) { (one, one) }

fn lists(shape: Shape) -> (Spans<Int, Int>, Spans<Int, Int>) {
  var all = List.filled_by(size, i => items_at(shape, i)), rng = random.new(1)
  rng.shuffle(edit all)
  (read_items(all.map(items => items.0)), read_items(all.map(items => items.1)))
}

fn each_rule() -> Rule<Int> {
  each(:overlaps, :contains, :within, :shares_at_least(0), :shares_at_least(2))
}

test "counts don't visit the pairs, under any rule" {
  (left, right) = lists(each(Shape.all))
  (rule, touching) = (each_rule(), each(false, true))
  expect within_sweeps(1, () => left.counts(right, rule, touching).size) == size
}

test "largest overlaps don't visit the pairs, under any rule" {
  (left, right) = lists(each(Shape.all))
  (rule, touching) = (each_rule(), each(false, true))
  expect within_sweeps(5, () => left.largest_overlaps(right, rule, touching).size) == size
}

test "coverage doesn't visit the spans that are elsewhere, or that add nothing" {
  (left, right) = lists(each(Shape.all))
  expect within_sweeps(1, () => left.coverage(right).size) == size
}

// One key or cause for each item, with `count` different ones.
fn labels(count: Int) -> List<Int> { List.filled_by(size, index => index % count) }

// Every left span has all of the right ones, which have gaps between them. It isn't a Shape because
// its coverage has a piece for every combination.
fn striped() -> (Spans<Int, Int>, Spans<Int, Int>) {
  stripes = List.filled_by(size, i => item(2 * i, 2 * i + 1))
  (read_items(List.filled(size, item(0, 2 * size))), read_items(stripes))
}

fn each_input() -> (Spans<Int, Int>, Spans<Int, Int>) {
  if each(true, false) { striped() } else { lists(each(Shape.all)) }
}

test "totals don't visit the pairs or the pieces, however many keys there are" {
  (left, right) = each_input()
  key_count = each(1, 100, size)
  keys = labels(key_count)
  expect within_sweeps(1, () => left.totals(right, keys).size) == key_count
}

test "a split takes no more than a sweep for each cause" {
  (left, right) = each_input()
  (key_count, cause_count) = (each(1, size), 3)
  (keys, causes) = (labels(key_count), labels(cause_count))
  expect within_sweeps(cause_count, () => left.totals_by_cause(right, keys, causes).size)
    == key_count
}

test "a split among many causes doesn't visit those that an item doesn't meet" {
  (left, right) = lists(each(:apart, :one_long, :grouped, :back_to_back, :on_edge))
  key_count = each(1, size)
  (keys, causes) = (labels(key_count), labels(size))
  expect within_sweeps(1, () => left.totals_by_cause(right, keys, causes).size) == key_count
}

test "a split at the mill isn't slowed by the dock's incident numbers" {
  (mill, dock) = (0, 1)
  outages = List.filled_by(size, i => item(2 * i, 2 * i + 1, mill))
    + List.filled_by(size, i => item(2 * i, 2 * i + 1, dock))
  (left, right) = (read_items(List.filled(size, item(0, 2 * size, mill))), read_items(outages))
  (keys, causes) = (labels(size), labels(2) + labels(size).map(i => 2 + i))
  expect within_sweeps(3, () => left.totals_by_cause(right, keys, causes).size) == size
}

// Where the other groups' shifts are in the left list, which decides how the groups are numbered.
type OtherShifts = absent | first | last

test "a split is fast for a group with few causes, however many the other groups have" {
  (own_causes, other_groups) = (each(1, 3), each(1, 100, size))
  (other_shifts, gap) = (each(OtherShifts.all), each(none, shortest_gap(2)))

  // Each shift of group 0 meets at least half of its outages. Any other shift meets one.
  own = List.filled_by(size, i => item(i, 2 * size))
  others = List.filled_by(size, i => item(2 * i, 2 * i + 1, 1 + i % other_groups))
  shifts = match other_shifts {
    :absent => own
    :first => others + own
    :last => own + others
  }

  // Each of the other groups' outages has a different cause, and a few of those are group 0's too.
  outages = others + List.filled_by(size, i => item(2 * i, 2 * i + 1))
  causes = labels(size) + labels(own_causes)
  (left, right) = (read_items(shifts), read_items(outages))
  keys = List<Int>.filled_by(shifts.size, index => index)
  expect within_sweeps(3, () => left.totals_by_cause(right, keys, causes, gap: gap).size)
    == shifts.size
}

test "a split does no work for the rows that the minimum leaves out" {
  (left, right) = striped()
  all = labels(size)
  expect within_sweeps(1, () => left.totals_by_cause(right, all, all, size + 1).size) == 0
}

test "a shortest gap takes no extra sweep, however long it is" {
  (left, right) = each_input()
  (keys, causes, gap) = (labels(size), labels(3), shortest_gap(each(2, Int.max_value())))
  expect within_sweeps(1, () => left.coverage(right, gap).size) == size
  expect within_sweeps(1, () => left.totals(right, keys, gap: gap).size) == size
  expect within_sweeps(3, () => left.totals_by_cause(right, keys, causes, gap: gap).size) == size
}

test "a shortest gap doesn't make a split visit the causes that an item doesn't meet" {
  (left, right) = lists(each(:apart, :one_long, :grouped, :back_to_back, :on_edge))
  (all, gap) = (labels(size), shortest_gap(Int.max_value()))
  expect within_sweeps(1, () => left.totals_by_cause(right, all, all, gap: gap).size) == size
}

fn count_pairs(shape: Shape, rule: Rule<Int>, touching: Bool) -> Int {
  (left, right) = lists(shape)
  within_sweeps(1, () => left.pairs(right, rule, touching).size)
}

test "pairs don't visit the spans that are elsewhere, or in other groups" {
  expect count_pairs(each(:apart, :grouped), each_rule(), each(false, true)) == size
}

test "one long span doesn't slow down the pairs of the short ones" {
  expect count_pairs(:one_long, :overlaps, false) == 3 * size - 2
  expect count_pairs(:one_long, each(:contains, :within), false) == 2 * size - 1
}

test "pairs don't visit the spans that overlap but fail the rule" {
  touching = each(false, true)
  expect count_pairs(:staggered, each(:contains, :within, :shares_at_least(size)), touching) == size
  expect count_pairs(:equal, :shares_at_least(size + 1), touching) == 0
}

test "pairs don't visit the spans that only touch" {
  expect count_pairs(each(:back_to_back, :on_edge), each_rule(), false) == 0
}

test "reading a list doesn't compare its items with each other" {
  shape = each(Shape.all)
  expect within_sweeps(1, () => lists(shape)) succeeds
}

// Joins large lists, checks the answers and prints the times. The argument is how many items each
// list has. Where every span overlaps every other, a call that visited those pairs wouldn't finish.
// No time is checked here, since tests/speed.tests limits each call's steps.

import random
import spanjoin { Charge, Rule, ShortestGap, Spans, SplitTotal, Total, grouped_spans, shortest_gap }

const default_size = 200_000

data Item { start: Int, end: Int, group: Int = 0 }
data Wrong { what: Text }

fn read_items(items: [Item]) -> Spans<Int, Int> {
  grouped_spans(items, item => item.start, item => item.end, item => item.group)
}

fn timed<T, E>(label: Str, work: fn() -> T fails E) -> T fails E {
  started = Clock.monotonic()
  answer = work()
  Console.print("  {label.pad_end(44)} {(Clock.monotonic() - started).ms()} ms")
  answer
}

fn verify(is_right: Bool, what: Str) {
  if not is_right { fail Wrong { what } }
}

// Unsorted spans that have about two matches each.
fn scattered(size: Size, groups: Size) {
  Console.print("Scattered spans, in {groups.with_noun("group", "groups")}:")
  var rng = random.new(1), items = List<Item>()
  for _ in 0..2 * size {
    start = rng.below(size * 500 / groups)
    items.push(Item { start, end: start + 1 + rng.below(1000), group: rng.below(groups) })
  }

  (left, right) = (read_items(items[..size]), read_items(items[size..]))
  pairs = timed("pairs", () => left.pairs(right))
  counts = timed("counts", () => left.counts(right))
  largest = timed("largest_overlaps", () => left.largest_overlaps(right))
  coverage = timed("coverage", () => left.coverage(right))

  var at = 0
  for index, count in counts {
    own = pairs[at..at + count]
    at += count
    verify(own.all(pair => pair.left == index), "a count")
    verify(own.min_by(pair => -pair.shared.length()) == largest[index], "a largest overlap")
    verify(coverage[index].covered.is_empty() == own.is_empty(), "what's covered")

    pieces = coverage[index].covered + coverage[index].uncovered
    verify(
      pieces.sum(piece => piece.length()) == items[index].end - items[index].start,
      "the pieces",
    )
  }

  verify(at == pairs.size, "the number of pairs")

  indexes = List<Int>.filled_by(size, index => index)
  rows = total_both_ways(left, right, indexes, indexes)
  verify(
    rows.map(row => row.covered)
      == coverage.map(pieces => pieces.covered.sum(piece => piece.length())),
    "the covered totals",
  )

  Console.print("The same, with a shortest gap of 500:")
  gap = shortest_gap(500)
  bridged = timed("coverage", () => left.coverage(right, gap))
  for index, row in total_both_ways(left, right, indexes, indexes, gap) {
    verify(row.covered == bridged[index].covered.sum(piece => piece.length()), "a total with gaps")
    verify(row.covered >= rows[index].covered and row.whole == rows[index].whole, "what gaps add")
  }
}

// Spans of one length, each a step later than the last, so all overlap and none is inside another.
fn crowded(size: Size) {
  Console.print("Every span overlaps every other:")
  all = read_items(List.filled_by(size, start => Item { start, end: start + size }))
  verify(timed("counts", () => all.counts(all)).all(count => count == size), "the counts")

  largest = timed("largest_overlaps", () => all.largest_overlaps(all))
  verify(largest.all(pair => pair is some(found) and found.left == found.right), "the largest")

  coverage = timed("coverage", () => all.coverage(all))
  verify(coverage.all(pieces => pieces.uncovered.is_empty()), "the coverage")

  verify(timed("pairs, :contains", () => all.pairs(all, :contains)).size == size, ":contains")
  verify(timed("pairs, :within", () => all.pairs(all, :within)).size == size, ":within")
  close = timed("pairs, :shares_at_least", () => all.pairs(all, :shares_at_least(size - 1)))
  verify(close.size == 3 * size - 2, ":shares_at_least")
}

// Each span is inside all the earlier ones, so every rule has a great many matches.
fn nested(size: Size) {
  Console.print("Each span is inside the one before:")
  all = read_items(List.filled_by(size, start => Item { start, end: 2 * size - start }))
  summarize(all, :contains, left => size - left, left => left)
  summarize(all, :within, left => left + 1, _ => 0)

  // The second half are too short to match.
  last = size / 2
  summarize(
    all,
    :shares_at_least(2 * (size - last)),
    left => if left <= last { last + 1 } else { 0 },
    left => if left <= last { 0 } else { none },
  )
}

// Joins a list to itself, and checks each item's count and the index of its largest overlap.
fn summarize(
  all: Spans<Int, Int>,
  rule: Rule<Int>,
  count_of: fn(Int) -> Int,
  winner_of: fn(Int) -> Int?,
) {
  counts = timed("counts, {rule}", () => all.counts(all, rule))
  largest = timed("largest_overlaps, {rule}", () => all.largest_overlaps(all, rule))
  for left, count in counts {
    verify(count == count_of(left), "a count under {rule}")
    verify(largest[left]?.right == winner_of(left), "a largest overlap under {rule}")
  }
}

// Returns the totals by cause, after checking that they agree with the plain ones.
fn total_both_ways(
  left: Spans<Int, Int>,
  right: Spans<Int, Int>,
  keys: [Int],
  causes: [Int],
  gap: ShortestGap<Int>? = none,
) -> List<SplitTotal<Int, Int, Int>> {
  plain = timed("totals", () => left.totals(right, keys, gap: gap))
  rows = timed("totals_by_cause", () => left.totals_by_cause(right, keys, causes, gap: gap))
  verify(plain.size == rows.size, "the number of rows")
  for index, row in rows {
    SplitTotal { key, whole, covered, uncovered, .. } = row
    verify(plain[index] == Total { key, whole, covered, uncovered }, "a plain total")
    verify(row.causes.sum(charge => charge.length) == covered, "the sum of a row's causes")
  }

  rows
}

// Short outages with gaps between them, and a shift for each worker.
fn striped(size: Size) {
  workers = List<Int>.filled_by(size, index => index)
  outages = read_items(workers.map(i => Item { start: 2 * i, end: 2 * i + 1 }))

  Console.print("Every shift has every outage, and there are two causes:")
  long_shifts = read_items(List.filled(size, Item { start: 0, end: 2 * size }))
  (storm, fuse) = (1, 0)
  causes = workers.map(i => if i % 2 == 0 { storm } else { fuse })
  halves = [(storm, size - size / 2), (fuse, size / 2)]
  long_rows = workers.map(key => split_row(key, 2 * size, halves))
  verify(total_both_ways(long_shifts, outages, workers, causes) == long_rows, "the long shifts")

  Console.print("The same, with a shortest gap of 2:")
  bridged = total_both_ways(long_shifts, outages, workers, causes, shortest_gap(2))
  lengths = bridged.map(row => (row.whole, row.covered, row.uncovered))
  verify(lengths == workers.map(_ => (2 * size, 2 * size - 1, 1)), "the short gaps")

  Console.print("Each shift has one outage, with a cause of its own:")
  short_shifts = read_items(workers.map(i => Item { start: 2 * i, end: 2 * i + 2 }))
  singles = workers.map(key => split_row(key, 2, [(key, 1)]))
  verify(total_both_ways(short_shifts, outages, workers, workers) == singles, "the short shifts")
}

// The mill's outages have two causes, and each of the dock's has its own.
fn two_sites(size: Size) {
  (mill, dock, storm, fuse) = (0, 1, -1, -2)
  indexes = List<Int>.filled_by(size, index => index)
  outages = read_items(
    indexes.map(i => Item { start: 2 * i, end: 2 * i + 1, group: mill })
      + indexes.map(i => Item { start: 2 * i, end: 2 * i + 1, group: dock })
  )
  causes = indexes.map(i => if i % 2 == 0 { storm } else { fuse }) + indexes
  at_mill = List.filled(size, Item { start: 0, end: 2 * size, group: mill })

  Console.print("Two causes at the mill, and many at the dock, where nobody works:")
  halves = [(storm, size - size / 2), (fuse, size / 2)]
  mill_rows = indexes.map(key => split_row(key, 2 * size, halves))
  verify(total_both_ways(read_items(at_mill), outages, indexes, causes) == mill_rows, "the mill")

  // Each outage but the last is charged for the gap after it. So the storms come to `size`, whether
  // or not the last one is a storm.
  Console.print("The same, with a shortest gap of 2:")
  verify(
    total_both_ways(read_items(at_mill), outages, indexes, causes, shortest_gap(2))
      == indexes.map(key => split_row(key, 2 * size, [(storm, size), (fuse, size - 1)])),
    "the mill's short gaps",
  )

  Console.print("With no shortest gap, and as many workers again at the dock:")
  at_dock = indexes.map(i => Item { start: 2 * i, end: 2 * i + 2, group: dock })
  workers = indexes + indexes.map(i => size + i)
  verify(
    total_both_ways(read_items(at_mill + at_dock), outages, workers, causes)
      == mill_rows + indexes.map(i => split_row(size + i, 2, [(i, 1)])),
    "both sites",
  )
}

fn split_row(key: Int, whole: Int, causes: [(Int, Int)]) -> SplitTotal<Int, Int, Int> {
  charges = causes.map(((cause, length)) => Charge { cause, length })
  covered = charges.sum(charge => charge.length)
  SplitTotal { key, whole, covered, uncovered: whole - covered, causes: charges }
}

fn main() {
  size = match Env.args() {
    [] => default_size
    [text] if text.to_int() is some(number) and 1000 <= number <= 1 << 40 => number
    else => fail Wrong { what: "the argument, which is a number from 1000 up" }
  }

  scattered(size, 1)
  scattered(size, size / 10)
  crowded(size)
  nested(size)
  striped(size)
  two_sites(size)
}

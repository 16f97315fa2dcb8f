// Short gaps between outages, which count as covered if the caller gives a shortest gap.

import spanjoin { Coverage, NegativeGap, Span, SplitTotal, TotalTooLong, shortest_gap, spans }
import time { Date }
import ./helpers { greatest, least, march, span }
import ./inputs { Item, item, read_items }

fn pieces(shifts: [Item], outages: [Item], shortest: Int) -> List<Coverage<Int>> {
  read_items(shifts).coverage(read_items(outages), shortest_gap(shortest))
}

fn covered(shifts: [Item], outages: [Item], shortest: Int) -> List<List<Span<Int>>> {
  pieces(shifts, outages, shortest).map(each => each.covered)
}

const day: List<Item> = [item(0, 480)]
const trips: List<Item> = [item(100, 120), item(128, 140), item(155, 170)]

test "a gap is covered just if it's shorter than the length that's given" {
  expect pieces(day, trips, 15) == [
    Coverage {
      covered: [span(100, 140), span(155, 170)],
      uncovered: [span(0, 100), span(140, 155), span(170, 480)],
    },
  ]
  expect covered(day, trips, 16) == [[span(100, 170)]]
  expect covered(day, trips, each(8, 0)) == [[span(100, 120), span(128, 140), span(155, 170)]]
}

test "a gap is measured whole, and pieces stop at the shift's ends" {
  shifts = [item(0, 480), item(480, 960), item(479, 484)]
  outages = [item(470, 478), item(486, 500)]
  expect covered(shifts, outages, 9) == [[span(470, 480)], [span(480, 500)], [span(479, 484)]]
  expect covered(shifts, outages, 8) == [[span(470, 478)], [span(486, 500)], []]
}

test "instants neither make a gap nor split one" {
  outages = [item(50, 60), item(10, 40), item(15, 20), item(45, 45), item(63, 63)]
  expect covered([item(0, 100)], outages, 10) == [[span(10, 40), span(50, 60)]]
  expect covered([item(0, 100)], outages, 11) == [[span(10, 60)]]
}

test "a gap can be longer than the greatest Int" {
  (shifts, first) = ([item(-5, 5)], item(least, least + 1))
  expect covered(shifts, [first, item(greatest - 1, greatest)], greatest) == [[]]
  expect covered(shifts, [first, item(0, 1)], greatest) == [[span(0, 1)]]
  expect covered(shifts, [first, item(-1, 1)], greatest) == [[span(-5, 1)]]
}

// Each row's whole, covered and uncovered time. Every shift is a different worker's.
fn totals(
  shifts: [Item],
  outages: [Item],
  shortest: Int,
  minimum: Int? = none,
) -> List<(Int, Int, Int)> {
  workers = List<Int>.filled_by(shifts.size, index => index)
  rows = read_items(shifts).totals(read_items(outages), workers, minimum, shortest_gap(shortest))
  rows.map(row => (row.whole, row.covered, row.uncovered))
}

test "totals count a short gap as covered" {
  expect totals(day, trips, 15) == [(480, 55, 425)]
  expect totals(day, trips, 16) == [(480, 70, 410)]
  expect totals(day, trips, each(8, 0)) == [(480, 47, 433)]
  expect read_items(day).totals(read_items(trips), [1]).map(row => row.covered) == [47]
}

test "short gaps count toward the minimum" {
  expect totals(day, trips, 15, minimum: 55) == [(480, 55, 425)]
  expect totals(day, trips, 8, minimum: 55) == []
}

test "a gap is between outages of one group" {
  (mill, dock) = (0, 1)
  shifts = [item(0, 60, mill), item(0, 60, dock)]
  outages = [item(10, 20, mill), item(22, 30, dock), item(34, 40, mill)]
  expect totals(shifts, outages, 5) == [(60, 16, 44), (60, 8, 52)]
  expect totals(shifts, outages, each(15, 1000)) == [(60, 30, 30), (60, 8, 52)]
}

test "there's no gap from the end of one group's range to the start of another's" {
  shifts = [item(greatest - 9, greatest), item(least, least + 9, group: 1)]
  outages = [item(greatest - 9, greatest - 5), item(least + 5, least + 9, group: 1)]
  expect totals(shifts, outages, each(20, greatest)) == [(9, 4, 5), (9, 4, 5)]
}

test "a gap between dates is in days" {
  stays = spans([(1, 15)], stay => march(stay.0), stay => march(stay.1))
  closures = spans([(3, 6), (8, 10)], closure => march(closure.0), closure => march(closure.1))
  (days, lengths) = each((3, (14, 7, 7)), (2, (14, 5, 9)))
  rows = stays.totals(closures, [1], gap: shortest_gap(days))
  expect rows.map(row => (row.whole, row.covered, row.uncovered)) == [lengths]
}

// One shift's covered time, and each cause's part of it.
fn split(shift: Item, outages: [Item], causes: [Str], shortest: Int) -> Text {
  gap = shortest_gap(shortest)
  row = read_items([shift]).totals_by_cause(read_items(outages), [1], causes, gap: gap)[0]
  charges = row.causes.map(charge => "{charge.cause} {charge.length}")
  "({row.whole}, {row.covered}, {row.uncovered}) {charges.join(", ")}"
}

test "a gap that's too long is charged to no cause" {
  expect split(item(0, 480), [item(100, 120), item(200, 230)], ["storm", "fuse"], 15)
    == "(480, 50, 430) fuse 30, storm 20"
}

test "a short gap is charged to the cause before it, even if that ended before the shift" {
  expect split(item(0, 480), trips, ["storm", "fuse", "flood"], 16)
    == "(480, 70, 410) storm 28, fuse 27, flood 15"
  expect split(item(122, 126), trips, ["storm", "fuse", "flood"], 16) == "(4, 4, 0) storm 4"
  expect split(item(105, 480), [item(100, 101), item(115, 200)], ["storm", "fuse"], 15)
    == "(375, 95, 280) fuse 85, storm 10"
}

test "of the outages that end where a gap starts, it's charged to the one that started first" {
  outages = [item(15, 20), item(10, 20), item(10, 20), item(5, 12), item(25, 26)]
  expect split(item(0, 30), outages, ["fuse", "storm", "flood", "surge", "repairs"], 6)
    == "(30, 21, 9) storm 13, surge 7, repairs 1"
}

// Every row's key and lengths, and each cause's part of its covered time.
fn described(rows: [SplitTotal<Text?, Text?, Int>]) -> List<Text> {
  rows.map(row => {
    charges = row.causes.map(charge => "{charge.cause else "none"} {charge.length}")
    "{row.key else "none"} ({row.whole}, {row.covered}, {row.uncovered}) {charges.join(", ")}"
  })
}

test "a short gap is charged to a cause of none like any other" {
  shifts = spans([(0, 10), (5, 20), (8, 14)], shift => shift.0, shift => shift.1)
  outages = spans([(2, 4), (6, 9), (12, 13)], outage => outage.0, outage => outage.1)
  keys: List<Text?> = [none, "Ann", none]
  causes: List<Text?> = [none, "storm", none]
  expect described(shifts.totals_by_cause(outages, keys, causes, gap: shortest_gap(3)))
    == ["none (14, 8, 6) none 5, storm 3", "Ann (15, 5, 10) storm 3, none 2"]
}

fn in_2028(month: Int, day_of_month: Int) -> Date { Date { year: 2028, month, day: day_of_month } }

test "a gap between dates includes a leap day" {
  stays = spans([0], _ => in_2028(2, 25), _ => in_2028(3, 5))
  closed = [(in_2028(2, 26), in_2028(2, 28)), (in_2028(3, 1), in_2028(3, 3))]
  closures = spans(closed, closure => closure.0, closure => closure.1)
  keys: List<Text?> = ["Ann"]
  causes: List<Text?> = ["flood", "repairs"]
  (days, row) =
    each((2, "Ann (9, 4, 5) flood 2, repairs 2"), (3, "Ann (9, 6, 3) flood 4, repairs 2"))
  expect described(stays.totals_by_cause(closures, keys, causes, gap: shortest_gap(days))) == [row]
}

test "a short gap can bring a row that doesn't fit up to the minimum" {
  shifts = spans([(0, greatest), (-1, 0)], shift => shift.0, shift => shift.1)
  outages = spans([(0, 1), (3, 4)], outage => outage.0, outage => outage.1)
  (keys, causes) = (["Ann", "Ann"], ["storm", "fuse"])
  expect shifts.totals(outages, keys, 3, shortest_gap(2)) == []
  expect shifts.totals_by_cause(outages, keys, causes, 3, shortest_gap(2)) == []
  expect shifts.totals(outages, keys, 3, shortest_gap(3)) fails TotalTooLong { index: 0 }
  expect shifts.totals_by_cause(outages, keys, causes, 3, shortest_gap(3)) fails TotalTooLong {
    index: 0,
  }
}

test "a negative shortest gap is refused, even if both lists are empty" {
  expect pieces(day, trips, each(-1, least)) fails NegativeGap {}
  expect pieces([], [], -1) fails NegativeGap {}
  expect totals(day, trips, -1) fails NegativeGap {}
  expect totals([], [], -1) fails NegativeGap {}
  expect split(item(0, 480), [], [], -1) fails NegativeGap {}
  expect shortest_gap(-1us) fails NegativeGap {}
}

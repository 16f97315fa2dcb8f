// Short gaps between outages, which count as covered if the caller gives a shortest gap.

import spanjoin { Coverage, NegativeGap, Span, Spans, shortest_gap }
import ./model { Item, item, read_items }

const least = Int.min_value()
const greatest = Int.max_value()

fn span(start: Int, end: Int) -> Span<Int> { Span { start, end } }

fn pieces(shifts: [Item], outages: [Item], shortest: Int) -> List<Coverage<Int>> {
  read_items(shifts).coverage(read_items(outages), shortest_gap(shortest))
}

fn covered(shifts: [Item], outages: [Item], shortest: Int) -> List<List<Span<Int>>> {
  pieces(shifts, outages, shortest).map(each => each.covered)
}

const day: List<Item> = [item(0, 480)]
const trips: List<Item> = [item(100, 120), item(128, 140), item(155, 170)]

test "a gap is covered just if it's shorter than the length that's given" {
  expect pieces(day, trips, 15) == [
    Coverage {
      covered: [span(100, 140), span(155, 170)],
      uncovered: [span(0, 100), span(140, 155), span(170, 480)],
    },
  ]
  expect covered(day, trips, 16) == [[span(100, 170)]]
  expect covered(day, trips, each(8, 0)) == [[span(100, 120), span(128, 140), span(155, 170)]]
}

test "a gap is measured whole, and pieces stop at the shift's ends" {
  shifts = [item(0, 480), item(480, 960), item(479, 484)]
  outages = [item(470, 478), item(486, 500)]
  expect covered(shifts, outages, 9) == [[span(470, 480)], [span(480, 500)], [span(479, 484)]]
  expect covered(shifts, outages, 8) == [[span(470, 478)], [span(486, 500)], []]
}

test "instants neither make a gap nor split one" {
  outages = [item(50, 60), item(10, 40), item(15, 20), item(45, 45), item(63, 63)]
  expect covered([item(0, 100)], outages, 10) == [[span(10, 40), span(50, 60)]]
  expect covered([item(0, 100)], outages, 11) == [[span(10, 60)]]
}

test "a gap can be longer than the greatest Int" {
  (shifts, first) = ([item(-5, 5)], item(least, least + 1))
  expect covered(shifts, [first, item(greatest - 1, greatest)], greatest) == [[]]
  expect covered(shifts, [first, item(0, 1)], greatest) == [[span(0, 1)]]
  expect covered(shifts, [first, item(-1, 1)], greatest) == [[span(-5, 1)]]
}

test "a negative shortest gap is refused, even if both lists are empty" {
  expect pieces(day, trips, each(-1, least)) fails NegativeGap {}
  expect pieces([], [], -1) fails NegativeGap {}
  expect shortest_gap(-1us) fails NegativeGap {}
  expect "{NegativeGap {}}" == "the shortest gap is negative"
}

// A caller's list of failures would stop compiling if the call gained one.
fn listed_coverage(all: Spans<Int, Int>) -> Size fails nothing { all.coverage(all).size }

test "a caller who gives no shortest gap has no new failure to handle" {
  expect listed_coverage(read_items(day)) == 1
}

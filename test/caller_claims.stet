// A program that imports the package, and makes claims of its own in the package's public
// definitions. `stet prove` checks those, so it fails if one of the names goes, or no longer means
// what the calls return.

import spanjoin { Spans, SplitTotal, Total, shortest_gap, spans }

fn plain_rows(left: Spans<Int>, right: Spans<Int>, keys: [Int]) -> List<Total<Int, Int>> {
  claim never panics
  claim if succeeds {
    every row in result {
      row.whole == left.whole_time(keys, row.key)
        and row.covered == left.covered_time(keys, row.key, right)
    }
  }

  left.totals(right, keys)
}

fn split_rows(
  left: Spans<Int>,
  right: Spans<Int>,
  keys: [Int],
  causes: [Int],
) -> List<SplitTotal<Int, Int, Int>> {
  claim never panics
  claim if succeeds {
    every row in result {
      left.are_charges_of(row.causes, keys, row.key, right, causes)
    }
  }

  claim if succeeds {
    every row in result {
      every charge in row.causes {
        charge.length == left.charged_time(keys, row.key, right, causes, charge.cause)
      }
    }
  }

  left.totals_by_cause(right, keys, causes)
}

fn rows_with_gaps(
  left: Spans<Int>,
  right: Spans<Int>,
  keys: [Int],
  causes: [Int],
  minimum: Int,
  shortest: Int,
) -> (List<Total<Int, Int>>, List<SplitTotal<Int, Int, Int>>) {
  claim never panics
  claim if succeeds {
    every row in result.0 {
      row.covered == left.lost_time(keys, row.key, right, shortest)
        and row.covered >= spanjoin.steps_in<Int>(minimum)
    }
  }

  claim if succeeds {
    every row in result.1 {
      left.is_split_of(row.causes, keys, row.key, right, causes, shortest)
        and every charge in row.causes {
          charge.length == left.time_lost_to(keys, row.key, right, causes, charge.cause, shortest)
        }
    }
  }

  gap = shortest_gap(shortest)
  prove spanjoin.gap_steps<Int>(gap) == shortest  // This keeps `gap_steps` in use.
  (left.totals(right, keys, minimum, gap), left.totals_by_cause(right, keys, causes, minimum, gap))
}

fn main() {
  shifts = spans([(0, 10)], shift => shift.0, shift => shift.1)
  outages = spans([(2, 4), (6, 9)], outage => outage.0, outage => outage.1)
  Console.print("{plain_rows(shifts, outages, [1])}")
  Console.print("{split_rows(shifts, outages, [1], [7, 8])}")
  Console.print("{rows_with_gaps(shifts, outages, [1], [7, 8], 5, 3)}")
}

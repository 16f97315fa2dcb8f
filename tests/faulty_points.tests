// A caller's own type of point may break Point's rule that `at` undoes `position`. The package
// works on positions, so it has to stop there, or it would answer about other points.

import sim
import spanjoin { Point, spans }
import tasks

fn panics<R: Copy + Owned, E: Copy>(work: concurrent fn() -> R fails E) -> Bool {
  sim.allow_panics(1)
  _ = tasks.isolated(work) catch tasks.StopReport(report) {
    expect report.reason == :panic
    return true
  }

  false
}

// Its position leaves out the minutes.
data Time { hour: Int, minute: Int }

Time is Ordered

Time is Point {
  Length = Int
  fn position(self) -> Int { @hour }
  fn at(position: Int) -> Time { Time { hour: position, minute: 0 } }
}

fn time(hour: Int, minute: Int) -> Time { Time { hour, minute } }

test "a point that its position would round is refused" {
  expect panics(() => {
    shifts = spans([0], _ => time(6, 30), _ => time(14, 45))
    outages = spans([0], _ => time(14, 15), _ => time(15, 0))
    shifts.pairs(outages)
  })
}

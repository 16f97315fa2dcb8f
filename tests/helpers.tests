// Small helpers that several of the test files use.

import sim
import spanjoin { Span }
import tasks
import time { Date }

pub const least = Int.min_value()
pub const greatest = Int.max_value()

pub fn span(start: Int, end: Int) -> Span<Int> { Span { start, end } }

pub fn march(day: Int) -> Date { Date { year: 2027, month: 3, day } }

pub fn microseconds(count: Int) -> Duration { count * 1us }

pub fn panics<R: Copy + Owned, E: Copy>(work: concurrent fn() -> R fails E) -> Bool {
  sim.allow_panics(1)
  _ = tasks.isolated(work) catch tasks.StopReport(report) {
    expect report.reason == :panic
    return true
  }

  false
}

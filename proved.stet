// A generic function's claims are proved for the types that it's called with. This file is only
// here to make those calls, with each type of point that the package supports.

import time { Date }
import ./spanjoin { Point, Spans }

fn call_everything<P: Point, Group: Key + Copy>(left: Spans<P, Group>, right: Spans<P, Group>) {
  _ = left.coverage(right)
}

pub fn with_ints(left: Spans<Int>, right: Spans<Int>) { call_everything(left, right) }

pub fn with_moments(left: Spans<Moment, Text>, right: Spans<Moment, Text>) {
  call_everything(left, right)
}

pub fn with_durations(left: Spans<Duration, Int>, right: Spans<Duration, Int>) {
  call_everything(left, right)
}

pub fn with_dates(left: Spans<Date, Text>, right: Spans<Date, Text>) {
  call_everything(left, right)
}

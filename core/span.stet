// Spans, and the types that they can be measured in.

import time { Date, DayNumber }

// A type whose values lie along a line, a whole number of steps apart. Floats don't, which keeps
// every length and every test for touching exact.
pub trait Point: Plain + Ordered {
  // What the distance between two points is measured in. Its zero has to be at position 0.
  type Length: Point

  // How long one step is, such as one year. A call panics if it's given a point of this type,
  // unless this length is at position 1.
  const step: Self.Length

  // The number of steps from a fixed origin. A later point has a greater position.
  position(self) -> Int

  // The inverse of `position`. It's only given a point's position, or for a length, the distance
  // between two points or a total of those. A call panics if it's given a point that doesn't come
  // back unchanged.
  at(position: Int) -> Self

  // If this type is a length, a total of more steps than this fails, and isn't given to `at`.
  const greatest_position: Int = Int.max_value()
}

// The position of a point that came from a caller. Their own type may break the trait's rules, as
// by rounding, and every answer would then be about some other point, or in some other unit.
pub fn checked_position<P: Point>(point: P) -> Int {
  // The second test is for a step that its own type rounds to position 1.
  if P.step.position() != 1 or P.Length.at(1) != P.step {
    panic("this Point's `step` isn't exactly at position 1 of its `Length`")
  }

  position = point.position()
  if P.at(position) != point { panic("this Point's `at` doesn't undo its `position`") }
  position
}

pub Int is Point {
  Length = Int
  step = 1
  fn position(self) -> Int { self }
  fn at(position: Int) -> Int { position }
}

pub Duration is Point {
  Length = Duration
  step = 1us
  greatest_position = 1 << 60  // This is the longest Duration that Stet has, about 36,000 years.
  fn position(self) -> Int { @micros() }
  fn at(position: Int) -> Duration {
    Duration.checked_from_micros(position) else panic("the length is too great for a Duration")
  }
}

pub Moment is Point {
  Length = Duration
  step = 1us
  greatest_position = 1 << 59  // This is the latest Moment, about 18,000 years after 1970.
  fn position(self) -> Int { @micros() }
  fn at(position: Int) -> Moment {
    Moment.checked_from_micros(position) else panic("the position didn't come from a Moment")
  }
}

// The length of a span of dates is a number of days.
pub Date is Point {
  Length = Int
  step = 1
  greatest_position = 2_932_896  // This is 31 December 9999.
  fn position(self) -> Int { @day_number() }
  fn at(position: Int) -> Date {
    Date.from_day_number(DayNumber.of(position) else panic("the position didn't come from a Date"))
  }
}

// Everything from `start` up to `end`, but not `end` itself. If they're equal, it's an instant.
pub data Span<P: Point> { start: P, end: P }

// Panics if the length doesn't fit its type, as for a span from -1 to the greatest Int.
pub fn Span.length(self) -> P.Length {
  claim result.position() == @end.position() - @start.position()

  (start, end) = (checked_position(@start), checked_position(@end))
  length_of<P.Length>(end.checked_sub(start) else panic("the length is too great"))
}

pub fn length_of<Length: Point>(steps: Int) -> Length {
  length = Length.at(steps)

  // A caller's own type may wrap or clamp a length that it can't hold.
  if length.position() != steps { panic("the length doesn't fit its type") }
  length
}

pub spec fn Span.holds(self, position: Int) -> Bool {
  @start.position() <= position < @end.position()
}

// The span's length in steps, however long it is.
pub spec fn Span.steps(self) -> Int { @end.position() - @start.position() }

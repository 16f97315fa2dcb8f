// Every type of a caller's own point that the tests use. `Own`, `Counted` and `Timed` can have any
// origin and unit, and state their steps truly. Each of the others has one fault or limit.

import spanjoin { Point }
import ../helpers { microseconds }

// Which value is at position 0, and how much the value grows with each step.
pub trait Scale {
  const origin: Int
  const unit: Int
}

pub data Ones {}
pub data Sixties {}
pub data Minutes {}
pub data From1970 {}
pub data FromBelowZero {}
pub data SixtiesFromBelowZero {}

pub Ones is Scale {
  origin = 0
  unit = 1
}

pub Sixties is Scale {
  origin = 0
  unit = 60
}

pub Minutes is Scale {
  origin = 0
  unit = 60_000_000  // A minute, in microseconds.
}

pub From1970 is Scale {
  origin = 1970
  unit = 1
}

pub FromBelowZero is Scale {
  origin = -500
  unit = 1
}

// A value of 60 isn't on this scale, but its position rounds to 1.
pub SixtiesFromBelowZero is Scale {
  origin = -30
  unit = 60
}

fn position_on<S: Scale>(value: Int) -> Int { (value - S.origin) / S.unit }
pub fn value_on<S: Scale>(position: Int) -> Int { S.origin + position * S.unit }

// It's its own type of length.
pub type Own<S: Scale> = distinct Int

pub Own<S: Scale> is Point {
  Length = Own<S>
  step = Own<S>(S.unit)
  fn position(self) -> Int { position_on<S>(Int(self)) }
  fn at(position: Int) -> Own<S> { Own<S>(value_on<S>(position)) }
}

// Its lengths are whole numbers.
pub data Counted<S: Scale> { value: Int }

pub Counted is Ordered

pub Counted<S: Scale> is Point {
  Length = Int
  step = S.unit
  fn position(self) -> Int { position_on<S>(@value) }
  fn at(position: Int) -> Counted<S> { Counted { value: value_on<S>(position) } }
}

// Its value is in microseconds, and its lengths are Durations.
pub data Timed<S: Scale> { value: Int }

pub Timed is Ordered

pub Timed<S: Scale> is Point {
  Length = Duration
  step = microseconds(S.unit)
  fn position(self) -> Int { position_on<S>(@value) }
  fn at(position: Int) -> Timed<S> { Timed { value: value_on<S>(position) } }
}

// Its position leaves out the minutes.
pub data Time { hour: Int, minute: Int }

pub Time is Ordered

pub Time is Point {
  Length = Int
  step = 1
  fn position(self) -> Int { @hour }
  fn at(position: Int) -> Time { Time { hour: position, minute: 0 } }
}

// A point that can give any position at all. It's sound if that's its value.
pub data Reading { value: Int, reported: Int }

pub Reading is Ordered

pub Reading is Point {
  Length = Reading
  step = sound(1)
  fn position(self) -> Int { @reported }
  fn at(position: Int) -> Reading { sound(position) }
}

pub fn sound(value: Int) -> Reading { Reading { value, reported: value } }

// A sound point whose lengths wrap around if they don't fit.
pub data Level { value: i8 }

pub Level is Ordered

pub Level is Point {
  Length = Level
  step = Level { value: 1 }
  fn position(self) -> Int { @value }
  fn at(position: Int) -> Level { Level { value: i8.wrap(position) } }
}

// A point that says how great a length it can hold.
pub data Floor { number: i8 }

pub Floor is Ordered

pub Floor is Point {
  Length = Floor
  step = Floor { number: 1 }
  greatest_position = 127
  fn position(self) -> Int { @number }
  fn at(position: Int) -> Floor { Floor { number: i8(position) } }
}

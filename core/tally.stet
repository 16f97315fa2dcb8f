// What can be worked out about many values by combining them two at a time, in any order.

pub trait Tally: Plain {
  // The tally of no values.
  empty() -> Self

  combine(self, other: Self) -> Self

  // Whether this is the right answer for these values.
  spec is_tally_of(self, values: [Self]) -> Bool
}

// A count. Each value is 1 for something that's counted, and otherwise 0.
pub Int is Tally {
  fn empty() -> Int { 0 }
  inline fn combine(self, other: Int) -> Int { self + other }
  spec fn is_tally_of(self, values: [Int]) -> Bool {
    self == values.count(value => value == 1) and every value in values { 0 <= value <= 1 }
  }
}

// A right item, and how good it is.
pub data Scored { index: Size, score: i128 }

// The best of some items, if there are any.
pub data Best { item: Scored? }

pub Best is Tally {
  fn empty() -> Best { Best { item: none } }
  fn combine(self, other: Best) -> Best { Best { item: better(@item, other.item) } }
  spec fn is_tally_of(self, values: [Best]) -> Bool {
    (@item is none or values.has(self)) and every value in values { is_as_good(@item, value.item) }
  }
}

// The one with the higher score, or if they tie, the one that's first in its list.
pub fn better(a: Scored?, b: Scored?) -> Scored? {
  first = a else return b
  second = b else return a
  if (first.score, second.index) > (second.score, first.index) { a } else { b }
}

pub spec fn is_as_good(best: Scored?, other: Scored?) -> Bool {
  rival = other else return true
  best is some(winner)
    and (winner.score > rival.score
      or (winner.score == rival.score and winner.index <= rival.index))
}

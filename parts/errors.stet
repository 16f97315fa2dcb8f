// What the calls can fail with.

part of spanjoin

// The item at this index ends before it starts.
pub data BackwardSpan { index: Size }

BackwardSpan is Shown {
  fn text(self) -> Text { "the item at index {@index} ends before it starts" }
}

// `:shares_at_least` or a call for totals was given a minimum below zero. It's refused since it
// could be meant to match spans across a gap, which no rule does.
pub data NegativeMinimum {}

NegativeMinimum is Shown {
  fn text(self) -> Text { "the minimum length is negative" }
}

// `shortest_gap` was given a length below zero.
pub data NegativeGap {}

NegativeGap is Shown {
  fn text(self) -> Text { "the shortest gap is negative" }
}

// There has to be one key for each left item.
pub data WrongKeyCount { keys: Size, items: Size }

WrongKeyCount is Shown {
  fn text(self) -> Text {
    "the number of keys is {@keys}, but the number of left items is {@items}"
  }
}

// There has to be one cause for each right item.
pub data WrongCauseCount { causes: Size, items: Size }

WrongCauseCount is Shown {
  fn text(self) -> Text {
    "the number of causes is {@causes}, but the number of right items is {@items}"
  }
}

// A length doesn't fit its type, in the row whose key first appears at this index of the left list.
pub data TotalTooLong { index: Size }

TotalTooLong is Shown {
  fn text(self) -> Text {
    "the total for the key at index {@index} is too long for its type"
  }
}

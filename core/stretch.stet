// The form in which the algorithms see an item: plain numbers, whatever the caller's types are.

// An item's span in positions, and the number of its group.
pub data Stretch { group: Size, start: Int, end: Int } where start <= end

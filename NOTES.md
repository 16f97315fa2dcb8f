# Notes

## Open questions about the spec
- **Does the rule for matching also decide what is covered?** The spec asks for the parts "that
  nothing covered", so it doesn't: any span of the same group covers, however little it shares.
- **Does a span of no length (an instant) match?** It overlaps a span that it's strictly inside. At
  a span's start or end, or at another instant, it only touches. So an event at the very moment
  that one shift hands over to the next matches neither, or both if touching is asked for.
- **Is the group optional for each item, or for the whole list?** For the whole list. If the group
  function returns an optional, `none` is a group like any other, and doesn't match every group.
- **Should a caller have to prove that their own `Point` keeps the trait's rules?** Not today. A value
  that doesn't come back from its position panics, and the order of positions is taken on trust.
  Claims on the trait would catch both in the caller's release, but would also refuse sound types
  that the prover can't follow, such as a year and month.

## Rules that must always hold
1. I get exactly the pairs that checking every combination would find, each listed once.
2. Spans that only touch don't match unless I ask for that.
3. Items of different groups never match or cover each other.
4. A pair's shared stretch is all that its two spans have in common, and no more.
5. An item's count and its largest overlap agree with its pairs.
6. An item's covered and uncovered pieces rebuild its span exactly, without overlapping, and a part
   is uncovered only if nothing covers it.
7. No call's time grows with the number of combinations, unless its answer does. Under any rule,
   counts and largest overlaps don't build or visit the pairs.
8. Every call ends. None panics, except for a length that doesn't fit its type, or a point of my own
   type that doesn't come back from its position.
9. No point or minimum of mine is ever rounded or moved.

## Other rules
- If several items of a list end before they start, `BackwardSpan` gives the first one's index.
- Equal items are separate items, and a list that's joined to itself pairs each item with itself too,
  if the rule allows that.
- `:shares_at_least(0)` is the same as `:overlaps`, so it doesn't match spans that only touch unless
  that's asked for.
- An instant has no covered or uncovered pieces. It covers nothing, and doesn't split a remainder.
- A match that shares no length (a touch or an instant) is still counted, and is the largest overlap
  of an item that has no better one.
- A list with groups can only be joined to another whose groups have the same type.

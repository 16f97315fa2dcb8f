# Notes

## Rules that must always hold
1. I get exactly the pairs that checking every combination would find, each listed once, with all
   that its two spans have in common and no more.
2. Spans that only touch don't match unless I ask for that.
3. Items of different groups never match or cover each other.
4. An item's count and its largest overlap agree with its pairs.
5. An item's covered and uncovered pieces rebuild its span exactly, without overlapping, and a part
   is uncovered only if nothing covers it.
6. Time that no outage covers counts as covered only if it's in a gap that's shorter than the length
   I gave, and then it always does. Giving a greater length never makes my covered time less, and
   never changes a row's whole.
7. Within a group, no time is counted twice or missed: a row's lengths agree with its items' pieces,
   and covered plus uncovered is exactly the whole.
8. A row's causes add up to exactly its covered time, and asking for causes changes nothing else in
   the answer.
9. Keys or causes that don't go one to an item are refused.
10. Every call ends, with the right answer or a refusal. No point, minimum or shortest gap of mine
    is ever rounded or moved, and I never get a wrong length or total. That goes for my own type of
    point too, whatever its origin and unit, if it states its step truly and keeps README.md's other
    rules.
    - If a length in a row that I'd get doesn't fit its built-in type, the call fails with an error.
      Huge spans, and rows that the minimum leaves out, don't make it fail.
    - A call panics only for a single span's length that doesn't fit its type, a total that doesn't
      fit a length type of my own which doesn't say how much it holds, or a point of my own type
      that doesn't come back from its position, or whose step isn't at position 1.
11. No call's time grows with the number of combinations, unless its answer does. Under any rule,
    counts and largest overlaps don't build or visit the pairs, and nor do plain totals. The one
    exception is a split by cause, for a left item that meets many right items and whose own group
    has many causes. Other groups' causes never slow it.

## Other rules
- The rule for matching doesn't decide what's covered. Any span of the same group covers, however
  little it shares.
- An instant has no covered or uncovered pieces. It covers nothing, and doesn't split a remainder.
- If a group, a key or a cause is optional, `none` is one like any other.
- Equal items are separate items, and a list that's joined to itself pairs each item with itself too,
  if the rule allows that.
- `:shares_at_least(0)` is the same as `:overlaps`, so it doesn't match spans that only touch unless
  that's asked for.
- A match that shares no length (a touch or an instant) is still counted, and is the largest overlap
  of an item that has no better one.
- A list with groups can only be joined to another whose groups have the same type.
- If a call for totals has several faults, it reports the first of these: the number of keys, the
  number of causes, a negative minimum, a total that doesn't fit. A negative shortest gap comes
  before them all, since it's refused as it's made.
- `TotalTooLong` gives the index of the first item of the row that it's about.
- An empty list has no points, so it isn't refused for its type's step.

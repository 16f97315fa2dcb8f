# Notes

## Open questions about the spec
- **Does the rule for matching also decide what is covered?** The spec asks for the parts "that
  nothing covered", so it doesn't: any span of the same group covers, however little it shares.
- **Does a span of no length (an instant) match?** It overlaps a span that it's strictly inside. At
  a span's start or end, or at another instant, it only touches. So an event at the very moment
  that one shift hands over to the next matches neither, or both if touching is asked for.
- **Is the group optional for each item, or for the whole list?** For the whole list. If the group
  function returns an optional, `none` is a group like any other, and doesn't match every group.

## Rules that must always hold
1. I get exactly the pairs that checking every combination would find, each listed once.
2. Spans that only touch don't match unless I ask for that.
3. Items of different groups never match or cover each other.
4. A pair's shared stretch is all that its two spans have in common, and no more.
5. An item's count and its largest overlap agree with its pairs.
6. An item's covered and uncovered pieces rebuild its span exactly, without overlapping, and a part
   is uncovered only if nothing covers it.

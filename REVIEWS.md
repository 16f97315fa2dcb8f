# Reviews

## 2027-01-07, of 9f4de02
No bug found.

### What I tried
All of it from programs that import the package.
- 60,200 random inputs through the three joins, `coverage` and both totals, against a model of my
  own in Python. All agreed. They had each built-in type of point and one of my own, every rule,
  groups, minimums and shortest gaps, many ties and instants, the ends of each type's range, totals
  that don't fit, and sorted, reversed and empty lists. 200 of them had 200 to 1,500 items a side.
- A million items a side, with and without a shortest gap: spans over the whole range of Int, all
  spans equal, rising and then falling starts, from one key to a million, and groups, keys and
  causes that are multiples of 2^40. No call took over 4 s. I left out those whose answers would
  have an entry for every combination.
- Odd groups and keys: empty text, a zero byte, two spellings of é, borrowed text, nested optionals
  and tuples of lists. Only equal ones were put together.
- A caller from before shortest gaps, which passes `Spans.coverage` by name and a minimum by
  position. It gives the same answers as it did.
- README.md's example and the demo. An importer's `claim never panics` was proved for a sound
  `Point`, and refused for one whose totals can overflow.

### For the owner to decide
README.md or NOTES.md names each of these, so they aren't bugs, but they could hurt a user.
1. **A `Point` of your own in the wrong unit gives wrong answers with no warning.** Take one that
   counts minutes, with `Length = Duration`. Shift 0–480, outages 60–70 and 400–410. The total is
   0.02 ms covered of 0.48 ms, not 20 minutes of 8 hours. `:shares_at_least(5m)` finds no pairs, and
   `shortest_gap(15m)` counts the 330 minutes between the outages as covered. README.md says to
   count in microseconds, but nothing refuses this.
2. **Another site's causes can make `totals_by_cause` take minutes.** 200,000 workers each have a
   shift 0–400,000 at the mill, which has an outage from 2i to 2i + 1 for each i below 200,000, with
   two causes. The dock has the same outages and no shifts. If the dock's have one cause, the call
   takes 0.2 s. If each has its own, such as an incident number, it takes 192 s, though none of them
   is in the answer. Should "few causes" be judged for each group?
3. **A row can blame a cause that never met its shifts.** This is the open question in NOTES.md.
   Shift 105–480, storm 100–101, fuse 115–200, and a shortest gap of 15. The row has fuse 85 and
   storm 10, though the storm ended before the shift began, and `pairs` doesn't list it.
4. **A total can panic if the `Length` is your own** and has no `greatest_position`. With one that
   holds up to 1,440 minutes, a worker who has 1,000 minutes at each of two sites panics the call.

# Reviews

## 2027-01-07, of 9f4de02
No bug found.

### What I tried
All of it from programs that import the package.
- 60,200 random inputs through the three joins, `coverage` and both totals, against a model of my
  own in Python. All agreed. They had each built-in type of point and one of my own, every rule,
  groups, minimums and shortest gaps, many ties and instants, the ends of each type's range, totals
  that don't fit, and sorted, reversed and empty lists. 200 of them had 200 to 1,500 items a side.
- A million items a side, with and without a shortest gap: spans over the whole range of Int, all
  spans equal, rising and then falling starts, from one key to a million, and groups, keys and
  causes that are multiples of 2^40. No call took over 4 s. I left out those whose answers would
  have an entry for every combination.
- Odd groups and keys: empty text, a zero byte, two spellings of é, borrowed text, nested optionals
  and tuples of lists. Only equal ones were put together.
- A caller from before shortest gaps, which passes `Spans.coverage` by name and a minimum by
  position. It gives the same answers as it did.
- README.md's example and the demo. An importer's `claim never panics` was proved for a sound
  `Point`, and refused for one whose totals can overflow.

### For the owner to decide
README.md or NOTES.md names each of these, so they aren't bugs, but they could hurt a user.
1. **A `Point` of your own in the wrong unit gives wrong answers with no warning.** Take one that
   counts minutes, with `Length = Duration`. Shift 0–480, outages 60–70 and 400–410. The total is
   0.02 ms covered of 0.48 ms, not 20 minutes of 8 hours. `:shares_at_least(5m)` finds no pairs, and
   `shortest_gap(15m)` counts the 330 minutes between the outages as covered. README.md says to
   count in microseconds, but nothing refuses this.
2. **Another site's causes can make `totals_by_cause` take minutes.** 200,000 workers each have a
   shift 0–400,000 at the mill, which has an outage from 2i to 2i + 1 for each i below 200,000, with
   two causes. The dock has the same outages and no shifts. If the dock's have one cause, the call
   takes 0.2 s. If each has its own, such as an incident number, it takes 192 s, though none of them
   is in the answer. Should "few causes" be judged for each group?
3. **A row can blame a cause that never met its shifts.** This is the open question in NOTES.md.
   Shift 105–480, storm 100–101, fuse 115–200, and a shortest gap of 15. The row has fuse 85 and
   storm 10, though the storm ended before the shift began, and `pairs` doesn't list it.
4. **A total can panic if the `Length` is your own** and has no `greatest_position`. With one that
   holds up to 1,440 minutes, a worker who has 1,000 minutes at each of two sites panics the call.

## 2027-01-07, of ac12a98
One bug, which only affects a caller's own type of length. None found with the built-in points.

### Bug: a `Length` of your own gives wrong answers with no warning, unless its zero is at position 0
This `Point` does all that README.md asks. Its `at` undoes its `position`, later years have greater
positions, and one step of it is one step of its `Length`. Like Int and Duration, it's its own
`Length`, and like Date, it counts from 1970.

```stet
type Year = distinct Int

Year is Point {
  Length = Year
  fn position(self) -> Int { Int(self) - 1970 }
  fn at(position: Int) -> Year { Year(position + 1970) }
}
```

With a left span 2020–2030 and a right one 2022–2025:

| Call | The right answer | What it gave |
|-|-|-|
| `totals` | whole 10, covered 3, uncovered 7 | whole 1980, covered 1973, uncovered 1977 |
| `length()` of the shared span | 3 | 1973 |
| `pairs` with `:shares_at_least(Year(2))` | the one pair | `NegativeMinimum` |
| `shortest_gap(Year(2))` | accepted | `NegativeGap` |

A `distinct u64` that subtracts 2^63, so that all its values have positions, goes wrong in the same
way. So does an origin below zero. Take a type like Year whose position is its value plus 500, a
left span 0–480, and right ones 60–70 and 400–410:
- The total is (-20, -480, -40), and should be (480, 20, 460).
- A shortest gap of 0 gives the one covered piece 60–410. It should give the same two as leaving it
  out does. One of -1 isn't refused.
- `:shares_at_least` with 5 finds no pairs, and should find both.

The call should give those answers or refuse the type, or else README.md should rule such a type
out. Rules 10, 12 and 14 in NOTES.md forbid what it gave, and README.md says that `length()` and a
total in a `Length` of your own are exact. This isn't the wrong unit of the last review, which
README.md warns of. The only hint is in core/span.stet, where `at` may be given "the distance between
two points", but the comment on `position` there allows any "fixed origin". With `Length = Int`,
Year's total and length are right.

### What I tried
All of it from programs that import the package, and where the last review didn't look.
- Native, JavaScript and Wasm builds of a caller, against a new model in Python. That was 6,000
  small inputs around 2^31, 2^32, 2^53 and the ends of Int, and six with 4,097 to 140,000 items a
  side and up to 66,000 groups, through every call and rule. All three builds agreed with it.
- 21 kinds of group, key and cause, with 300,000 items a side. They included dates, decimals, i128s,
  records, variants, lists, boxes, and long texts that differ only at one end or in the middle. All
  were right, and none took over 1.4 s.
- This version beside the one before shortest gaps, on 500,000 items a side in seven shapes, with 1
  to 3,000 items to a key, and on 200,000 tiny inputs. The answers' sizes and sums were the same, the
  times were about the same, and no call took over 1 s.
- An importer's own claims, written with the older `covers`, `covered_time` and `are_charges_of`.
  They're still proved. `stet prove deps` in an importer passes, and so does `stet release` here.
- Sound points of a caller's own: a distinct Int, a Decimal, and a record with an open end. All were
  right. Mixing types of point, or giving a built-in one a length of the wrong type, doesn't compile.

I have nothing to add to the last review's four gaps, which are still for the owner to decide.

# spanjoin
A Stet package that joins two lists of spans by overlap, containment or a minimum shared length,
reports the parts of each span that nothing covered, and totals the time that was covered.

Add it to your project, with the path of this folder in place of DIR:

    stet add DIR local/spanjoin

Then give it a function for each item's start and end, and if you like, its group:

```stet
import local/spanjoin { grouped_spans, shortest_gap }

data Shift { worker: Text, site: Text, start: Int, end: Int }
data Outage { cause: Text, site: Text, start: Int, end: Int }

fn main() {
  shifts = [
    Shift { worker: "Ann", site: "mill", start: 6, end: 14 },
    Shift { worker: "Bo", site: "mill", start: 14, end: 22 },
  ]

  outages = [
    Outage { cause: "storm", site: "mill", start: 12, end: 15 },
    Outage { cause: "fuse", site: "dock", start: 0, end: 9 },
    Outage { cause: "fuse", site: "mill", start: 2, end: 5 },
  ]

  worked = grouped_spans(shifts, shift => shift.start, shift => shift.end, shift => shift.site)
  dark = grouped_spans(outages, outage => outage.start, outage => outage.end, outage => outage.site)

  for pair in worked.pairs(dark) {
    // Prints "Ann lost 2 h", and then "Bo lost 1 h".
    Console.print("{shifts[pair.left].worker} lost {pair.shared.length()} h")
  }

  // Prints "[1, 0]", since only Ann lost two hours or more.
  Console.print("{worked.counts(dark, :shares_at_least(2))}")

  // Prints "Ann had power from 6 to 12".
  for piece in worked.coverage(dark)[0].uncovered {
    Console.print("Ann had power from {piece.start} to {piece.end}")
  }

  // For totals, don't add up the pairs, which count time twice wherever spans overlap.
  workers = shifts.map(shift => shift.worker)
  for row in worked.totals(dark, workers) {
    // Prints "Ann lost 2 h of 8", and then "Bo lost 1 h of 8".
    Console.print("{row.key} lost {row.covered} h of {row.whole}")
  }

  // Prints "Ann lost 2 h to a storm". Bo is under the minimum.
  causes = outages.map(outage => outage.cause)
  for row in worked.totals_by_cause(dark, workers, causes, minimum: 2) {
    for charge in row.causes {
      Console.print("{row.key} lost {charge.length} h to a {charge.cause}")
    }
  }

  // If work takes a whole shift to restart, the 7 h between the mill's outages are lost too.
  for row in worked.totals(dark, workers, gap: shortest_gap(8)) {
    // Prints "Ann lost 8 h of 8", and then "Bo lost 1 h of 8".
    Console.print("{row.key} lost {row.covered} h of {row.whole}")
  }
}
```

demo/main.stet is a longer example, with real times.

## The calls
| Call | What it returns |
|-|-|
| `spans(items, start, end)` | A list's spans. It fails with `BackwardSpan` if an item ends before it starts. |
| `grouped_spans(items, start, end, group)` | The same, but only items of equal groups match or cover each other. |
| `left.pairs(right, rule, touching)` | Each matching pair's `left` and `right` indexes and its `shared` span, in order of those indexes. |
| `left.largest_overlaps(right, rule, touching)` | For each left item, the pair that shares the most, or none. A tie goes to the lowest right index. |
| `left.counts(right, rule, touching)` | For each left item, how many matches it has. |
| `left.coverage(right, gap)` | For each left item, its `covered` and `uncovered` pieces, each in order. |
| `left.totals(right, keys, minimum, gap)` | For each different key, a `Total` with that `key` and its `whole`, `covered` and `uncovered` lengths. |
| `left.totals_by_cause(right, keys, causes, minimum, gap)` | The same rows as `SplitTotal`s, which also have `causes`, each with a `cause` and its `length`. |
| `shortest_gap(length)` | A `ShortestGap`, to pass as `gap`. It fails with `NegativeGap` if the length is negative. |

The lists needn't be sorted, or hold the same type of item. To ask about the right list's items, swap
the two. `rule`, `touching`, `minimum` and `gap` can be left out.

| Rule | Two spans match if |
|-|-|
| `:overlaps` (the default) | they overlap |
| `:contains` | the left one has all of the right one |
| `:within` | the right one has all of the left one |
| `:shares_at_least(length)` | they overlap by that much or more. A negative length fails with `NegativeMinimum` |

A span includes its start and not its end, so a stay whose last day is the 7th ends on the 8th. Two
spans *only touch* if one ends where the other starts. Under any rule, those don't match unless you
pass `touching: true`. A span whose start and end are equal is an instant, which overlaps a span that
it's strictly inside, and only touches one that starts or ends there.

Starts and ends can be an `Int`, a `Moment`, a `Duration`, a `time.Date` or a type of your own that
is a `Point`. Lengths are Durations for Moments and Durations, and days for Dates. Floats aren't
supported, so round them to a whole unit first. For another integer type, such as `u32` or `Size`,
have your functions convert it, as in `shift => Int(shift.start)`. A span can run over the whole
range of its type, though `length()` panics if its answer doesn't fit.

## Points of your own
A `Point` of your own names its type of `Length`, says how long one of its steps is, and gives each
value a whole-number `position`:

```stet
import local/spanjoin { Point, spans }

type Year = distinct Int

Year is Point {
  Length = Int
  step = 1  // One step is one year.
  fn position(self) -> Int { Int(self) - 1970 }
  fn at(position: Int) -> Year { Year(position + 1970) }
}

fn main() {
  terms = spans([(2020, 2030)], term => Year(term.0), term => Year(term.1))
  leave = spans([(2022, 2025)], away => Year(away.0), away => Year(away.1))
  for row in terms.totals(leave, ["Ann"]) {
    // Prints "Ann was away for 3 years of 10".
    Console.print("{row.key} was away for {row.covered} years of {row.whole}")
  }
}
```

- `step` is how far it is from one position to the next, as a value of the `Length`, such as one
  year or one minute. If you leave it out, your program doesn't build.
- That value has to be at position 1, exactly. If it isn't, any call that's given one of the type's
  points panics, and nothing is converted for you. So if your lengths are Durations, count in
  microseconds, and write `step = 1us`. A type that counts minutes is refused.
- The `Length` is a `Point` too, and its zero has to be at position 0. So the years above can't be
  their own `Length`, since they count from 1970, but they can have whole numbers as lengths.
- `at` has to turn a position back into the same value. A call panics if it's given a point, a
  minimum or a shortest gap that doesn't come back, such as one that `position` rounds.
- Later points need greater positions.

A type that misstates its step can't be caught. If it counts minutes and says `step = 1us`, its
lengths will be wrong.

## Totals
`keys` has a key for each left item, and `causes` has a cause for each right item, in their lists'
order. A list of the wrong size fails with `WrongKeyCount` or `WrongCauseCount`. Keys and causes can
be of any type that a group can.

- Rows come in order of their keys' first appearance. `whole` is the time that a key's spans take up,
  `covered` is the part that some right item of the same group covers, and `uncovered` is the rest.
- Within a group, time counts once for a key, however many items on either side include it. The
  groups are then added up, so someone who's booked at two sites at once counts at both.
- No rule for matching applies, and touches and instants add nothing. A key with only instants has a
  row of zeros.
- Time that several right items cover is charged to the one that started first, even if that was
  before the left item began. A tie goes to the lowest right index.
- A row lists each cause that was charged any time, longest first. Causes of equal length come in
  order of first appearance in the whole right list.
- `minimum` keeps only the rows whose `covered` is that much or more. A negative one fails with
  `NegativeMinimum`.
- If a length in a row to be returned doesn't fit a built-in type, the call fails with
  `TotalTooLong`. With a `Length` of your own it may panic instead, unless that type's `Point` line
  says how much it holds, as in `greatest_position = 127`.

## Short gaps
Power that comes back for a few minutes is no use to anyone. To count such time as covered, give
`coverage` or either of the totals a shortest gap in your points' type of length, as in
`gap: shortest_gap(15m)`. Leaving it out is the same as giving zero.

- A gap is a stretch that no right item of a group covers, with covered time of that group directly
  before and after it. So the time before a group's first item, or after its last, isn't one.
  Instants neither make a gap nor split one.
- A gap that's shorter than the length you gave counts as covered, and makes one piece with the
  covered time on either side. A gap of that length or more stays uncovered, all of it.
- A gap is measured whole, wherever a left item starts or ends. Pieces still stop at the item's
  ends.
- A row's `covered` includes these gaps, so they count toward `minimum`.
- `totals_by_cause` charges all of such a gap to the cause that has the time directly before it,
  even if that was before the left item began. So the causes still add up to `covered`.

## Speed
For n items, each call takes about n log n steps, plus the size of its answer. So counts, largest
overlaps and plain totals stay fast even if everything overlaps. A shortest gap makes no call
noticeably slower.

The exception is `totals_by_cause`. For each left item of a row that's returned, it takes up to log n
more steps for each different cause in its own group, or for each right item that it meets,
whichever there are fewer of. So it's fast if either number is small, however many causes the other
groups have. At worst, when both are large, a group takes its number of left items times its number
of causes times log n.

With a million unsorted items on each side, test/large.stet measured at most about 4 s for
`totals_by_cause`, 3.5 s for `largest_overlaps` and 2 s for `totals`. Each other call took under 1 s.

## What's proved and what's tested
These are proved for lists of any size, whose points are Ints, Moments, Durations or Dates. With a
`Point` of your own they're only tested, and a call can panic.
- The pairs are exactly those that checking every combination would find, each listed once and in
  order, with all that its two spans share.
- Items of different groups are never paired, and spans that only touch aren't unless you ask.
  Leaving out `rule` and `touching` is the same as passing `:overlaps` and `false`.
- An item's count is the number of its pairs. Its largest overlap is the one of its pairs that shares
  the most, with a tie going to the lowest right index, and is none only if it has no pairs.
- An item's pieces rebuild its span exactly, without overlapping. No piece is empty, or could be
  joined to another of its kind.
- The covered pieces have just the time that a right item of the same group covers, and the time in
  gaps that are shorter than the length you gave.
- A gap counts whole or not at all, wherever a left item starts or ends. Time before a group's first
  item or after its last never counts as covered, and nor does any gap if `gap` is left out or zero.
- With a greater shortest gap, every row is still there, with the same whole and no less covered,
  unless the call fails because a row that now meets the minimum doesn't fit.
- `spans` and `grouped_spans` keep what your functions return. They fail only if an item ends before
  it starts, and then name the first such item. `pairs`, `counts` and `largest_overlaps` fail only
  for a negative minimum, and `shortest_gap` fails just for a negative length.
- `totals` has one row for each key that meets the minimum, in order of first appearance, and no
  others. With the minimum left out, every key has a row.
- Within a group, a row counts no time twice and misses none. Its lengths agree with its items'
  pieces from `coverage` with the same `gap`, and covered plus uncovered is the whole.
- Covered time is charged to the cause of the item that started first, of those that cover it, with
  a tie going to the lowest index. A short gap goes to the cause of the time directly before it.
- A row lists each cause that was charged any time, once, in the order given under "Totals". They
  add up to its covered time.
- Asking for causes changes nothing else. If there's one for each right item, `totals_by_cause`
  returns the same rows as `totals`, or fails in the same way.
- The totals fail only for the wrong number of keys or causes, a negative minimum, or a row that
  meets the minimum and doesn't fit its type.
- Every call in the table always comes to an end, and never panics, unless memory runs out.
- `length()` returns the end minus the start whenever that fits its type, as it always does for
  Moments and Dates.

These are checked on every call, which panics if they don't hold:
- Each point, minimum and shortest gap that's used comes back unchanged from its position, and its
  type's `step` is at position 1.
- The answer of `length()` is exact, and so is a total in a `Length` of your own. One that doesn't
  fit is never returned.

Where the proofs stop:
- Each type of point is proved with one type of group, key and cause, and with functions that just
  read a field (proved.stet). The proofs trust what Stet's standard library says of itself, such as
  that its sorts work.
- Nothing checks that a `Point` of your own has its positions in the right order, states its step
  truly, or has a `Length` whose zero is at position 0. If it doesn't, you can get wrong answers
  with no warning.
- The functions that you pass in may panic or never return. To prove that a call can't panic with
  your own types and functions, put `claim never panics` on the function that makes it. The stricter
  line `must not panic` rejects these calls.

`stet add` reports 8 calls of `panic` and 38 unproved guards, since it counts them without the
package's full proofs. Those guards are still checked at run time. With the built-in types, the
proofs above show that none of them can fail, and that only `length()` can reach a `panic`.

These are only tested:
- The speed. tests/speed.tests counts each call's steps on lists of 32,768 items, in several shapes
  and under every rule, with and without a shortest gap, and fails at a few times what they take
  today. That's also what checks that counts, largest overlaps and totals don't build the pairs,
  and that other groups' causes don't slow a split.
- A `Point` of a caller's own. Like the built-in ones, it's run through each join, `coverage` and
  the totals, and compared with a version that checks every combination.
- That `TotalTooLong` names the first row that doesn't fit, if there are several.
- That a faulty `Point` is refused wherever it's passed, and a sound one isn't. tests/own_points/
  tries several origins, units and types of length.
- That a `Point` with no `step` doesn't build, and that this page's samples print what they say.

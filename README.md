# spanjoin
A planner has a list of shifts and a list of power outages. Who was affected, and for how long?
spanjoin is a Stet package that answers that, for any two lists of things that have a start and an
end. It can also say which items overlap, and which parts of each one nothing covered.

## Getting started
Add the package to your project, with the path of this folder in place of DIR:

    stet add DIR local/spanjoin

Then put this in your main file, and run it with `stet run`:

```stet
import local/spanjoin { spans }

data Shift { worker: Text, start: Int, end: Int }
data Outage { start: Int, end: Int }

fn main() {
  shifts = [Shift { worker: "Ann", start: 6, end: 14 }, Shift { worker: "Bo", start: 14, end: 22 }]
  outages = [Outage { start: 12, end: 15 }, Outage { start: 13, end: 14 }]

  worked = spans(shifts, shift => shift.start, shift => shift.end)
  dark = spans(outages, outage => outage.start, outage => outage.end)

  for row in worked.totals(dark, shifts.map(shift => shift.worker)) {
    // Prints "Ann lost 2 h of 8", and then "Bo lost 1 h of 8".
    Console.print("{row.key} lost {row.covered} h of {row.whole}")
  }
}
```

`spans` reads each item's start and end, and `totals` gives a row for each worker. Ann's last hour
was in both outages, but it only counts once. demo/main.stet is a longer example, with real times.

The answers are proved right if your starts and ends are Ints, Moments, Durations or Dates. The
speed, and points of your own type, are only tested. "What's proved and what's tested" has the
details.

## Reading your lists
`spans(items, start, end)` takes a list, and functions that give an item's start and end.
`grouped_spans(items, start, end, group)` also takes one for its group, such as its site, and then
only items of equal groups match or cover each other. If any item ends before it starts, both fail
with `BackwardSpan`, which names the first such item.

Every other question is asked of a *left* list, such as the shifts, about a *right* one, such as the
outages. The lists needn't be sorted, or hold the same type of item. To ask about the right list's
items, swap the two.

A span includes its start and not its end, so a stay whose last day is the 7th ends on the 8th. A
span whose start and end are equal is an *instant*.

Starts and ends can be an `Int`, a `Moment`, a `Duration`, a `time.Date` or a type of your own that
is a `Point`. Lengths are Durations for Moments and Durations, and days for Dates. Floats aren't
supported, so round them to a whole unit first. For another integer type, such as `u32` or `Size`,
have your functions convert it, as in `shift => Int(shift.start)`. A span can run over the whole
range of its type, though `length()` panics if its answer doesn't fit.

## Totals
| Call | What it returns |
|-|-|
| `left.totals(right, keys, minimum, gap)` | For each different key, a `Total` with that `key` and its `whole`, `covered` and `uncovered` lengths. |
| `left.totals_by_cause(right, keys, causes, minimum, gap)` | The same rows as `SplitTotal`s, which also have `causes`, each with a `cause` and its `length`. |

You can leave out `minimum` and `gap`. This example has two sites, and asks why the time was lost:

```stet
import local/spanjoin { grouped_spans, shortest_gap }

data Shift { worker: Text, site: Text, start: Int, end: Int }
data Outage { cause: Text, site: Text, start: Int, end: Int }

fn main() {
  shifts = [
    Shift { worker: "Ann", site: "mill", start: 6, end: 14 },
    Shift { worker: "Bo", site: "mill", start: 14, end: 22 },
  ]

  outages = [
    Outage { cause: "storm", site: "mill", start: 12, end: 15 },
    Outage { cause: "fuse", site: "dock", start: 0, end: 9 },
    Outage { cause: "fuse", site: "mill", start: 2, end: 5 },
  ]

  worked = grouped_spans(shifts, shift => shift.start, shift => shift.end, shift => shift.site)
  dark = grouped_spans(outages, outage => outage.start, outage => outage.end, outage => outage.site)

  workers = shifts.map(shift => shift.worker)
  causes = outages.map(outage => outage.cause)

  // Prints "Ann lost 2 h to a storm". Bo is under the minimum.
  for row in worked.totals_by_cause(dark, workers, causes, minimum: 2) {
    for charge in row.causes {
      Console.print("{row.key} lost {charge.length} h to a {charge.cause}")
    }
  }

  // If work takes a whole shift to restart, the 7 h between the mill's outages are lost too.
  for row in worked.totals(dark, workers, gap: shortest_gap(8)) {
    // Prints "Ann lost 8 h of 8", and then "Bo lost 1 h of 8".
    Console.print("{row.key} lost {row.covered} h of {row.whole}")
  }
}
```

`keys` has a key for each left item, and `causes` has a cause for each right item, in their lists'
order. A list of the wrong size fails with `WrongKeyCount` or `WrongCauseCount`. Keys and causes can
be of any type that a group can.

- Rows come in order of their keys' first appearance. `whole` is the time that a key's spans take up,
  `covered` is the part that some right item of the same group covers, and `uncovered` is the rest.
- Within a group, time counts once for a key, however many items on either side include it. The
  groups are then added up, so someone who's booked at two sites at once counts at both.
- No rule for matching applies, and touches and instants add nothing. A key with only instants has a
  row of zeros.
- Time that several right items cover is charged to the one that started first, even if that was
  before the left item began. A tie goes to the lowest right index.
- A row lists each cause that was charged any time, longest first. Causes of equal length come in
  order of first appearance in the whole right list.
- `minimum` keeps only the rows whose `covered` is that much or more. A negative one fails with
  `NegativeMinimum`.
- If a length in a row to be returned doesn't fit a built-in type, the call fails with
  `TotalTooLong`, which is about the first such row.

## Short gaps
Power that comes back for a few minutes is no use to anyone. To count such time as covered, give
`coverage` or either of the totals a shortest gap in your points' type of length, as in
`gap: shortest_gap(15m)`. Leaving it out is the same as giving zero. `shortest_gap` fails with
`NegativeGap` if the length is negative.

- A gap is a stretch that no right item of a group covers, with covered time of that group directly
  before and after it. So the time before a group's first item, or after its last, isn't one.
  Instants neither make a gap nor split one.
- A gap that's shorter than the length you gave counts as covered, and makes one piece with the
  covered time on either side. A gap of that length or more stays uncovered, all of it.
- A gap is measured whole, wherever a left item starts or ends. Pieces still stop at the item's
  ends.
- A row's `covered` includes these gaps, so they count toward `minimum`.
- `totals_by_cause` charges all of such a gap to the cause that has the time directly before it,
  even if that was before the left item began. So the causes still add up to `covered`.

## Pairs, counts and pieces
| Call | What it returns |
|-|-|
| `left.pairs(right, rule, touching)` | Each matching pair's `left` and `right` indexes and its `shared` span, in order of those indexes. |
| `left.largest_overlaps(right, rule, touching)` | For each left item, the pair that shares the most, or none. A tie goes to the lowest right index. |
| `left.counts(right, rule, touching)` | For each left item, how many matches it has. |
| `left.coverage(right, gap)` | For each left item, its `covered` and `uncovered` pieces, each in order. |

You can leave out `rule`, `touching` and `gap`. For totals, don't add up the pairs, which count time
twice wherever spans overlap.

```stet
import local/spanjoin { spans }

fn main() {
  worked = spans([(6, 14), (14, 22)], shift => shift.0, shift => shift.1)
  dark = spans([(12, 15), (2, 5)], outage => outage.0, outage => outage.1)

  for pair in worked.pairs(dark) {
    // Prints "Shift 0 lost 2 h", and then "Shift 1 lost 1 h".
    Console.print("Shift {pair.left} lost {pair.shared.length()} h")
  }

  // Prints "[1, 0]", since only the first shift lost two hours or more.
  Console.print("{worked.counts(dark, :shares_at_least(2))}")

  for piece in worked.coverage(dark)[0].uncovered {
    // Prints "Shift 0 had power from 6 to 12".
    Console.print("Shift 0 had power from {piece.start} to {piece.end}")
  }
}
```

| Rule | Two spans match if |
|-|-|
| `:overlaps` (the default) | they overlap |
| `:contains` | the left one has all of the right one |
| `:within` | the right one has all of the left one |
| `:shares_at_least(length)` | they overlap by that much or more. A negative length fails with `NegativeMinimum` |

Two spans *only touch* if one ends where the other starts. Under any rule, those don't match unless
you pass `touching: true`. An instant overlaps a span that it's strictly inside, and only touches
one that starts or ends there, including another instant at the same point.

## Speed
For n items, each call takes about n log n steps, plus the size of its answer. So counts, largest
overlaps and plain totals stay fast even if everything overlaps. A shortest gap makes no call
noticeably slower.

The exception is `totals_by_cause`. For each left item of a row that's returned, it takes up to log n
more steps for each different cause in its own group, or for each right item that it meets,
whichever there are fewer of. So it's fast if either number is small, however many causes the other
groups have. At worst, when both are large, a group takes its number of left items times its number
of causes times log n.

As a rough guide, with a million unsorted items on each side, `totals_by_cause` takes about 3 to 5 s,
`largest_overlaps` 2.5 to 4.5 s and `totals` 2 s. Each other call takes about 1 s or less. Those
times vary with the machine. To measure your own, build test/large.stet and pass it 1000000.

## What's proved and what's tested
These promises are proved for lists of any size, whose points are Ints, Moments, Durations or Dates.
With a `Point` of your own they're only tested, and a call can panic.

1. **The pairs are exact.** They're those that checking every combination would find, each listed
   once and in order, with all that its two spans share. Items of different groups are never paired,
   and spans that only touch aren't unless you ask. Counts and largest overlaps agree with the
   pairs, with ties settled as above, and an item has a largest overlap if it has any pair.
2. **An item's pieces rebuild its span exactly,** without overlapping. None is empty, or could be
   joined to another of its kind. The covered ones have just the time that a right item of the same
   group covers, and the short gaps.
3. **Short gaps follow the rules under "Short gaps".** With a greater shortest gap, every row is
   still there, with the same whole and no less covered, unless the call fails because a row that
   now meets the minimum doesn't fit.
4. **The totals count no time twice within a group, and miss none.** There's a row for just each key
   that meets the minimum, in order of first appearance. Its lengths agree with its items' pieces
   from `coverage` with the same `gap`, and covered plus uncovered is the whole.
5. **A row's causes add up to its covered time.** Each is listed once, and they're charged and
   ordered as "Totals" and "Short gaps" say. Asking for causes changes nothing else: given one for
   each right item, `totals_by_cause` returns the same rows as `totals`, or fails in the same way.
6. **Your arguments mean what this page says.** The spans and groups are what your functions
   returned. If you leave out `rule`, `touching`, `minimum` or `gap`, then spans have to overlap,
   touches don't match, every key has a row, and no gap counts as covered.
7. **Every call ends, and fails only for the reasons that this page gives.** A negative shortest gap
   is always refused, and `BackwardSpan` names the first backward item. Unless memory runs out, only
   `length()` can panic. It returns the end minus the start whenever that fits the type, as it
   always does for Moments and Dates.

These are only tested:
- The speed is tested by tests/speed.tests, which counts each call's steps on lists of 32,768
  items, in several shapes and under every rule, with and without a shortest gap. It fails at a few
  times what they take today. That's also what checks that counts, largest overlaps and totals don't
  build the pairs, and that other groups' causes don't slow a split.
- Points of your own are run through every call, as the built-in ones are, and compared with a slow
  version that checks every combination.
- A faulty `Point` is refused wherever it's passed, a sound one isn't, and one with no `step`
  doesn't build. tests/own_points/ tries several origins, units and types of length.
- If several rows don't fit, `TotalTooLong` names the first.
- This page's samples print what they say.

These are checked on every call, which panics if they don't hold:
- Each point, minimum and shortest gap that's used comes back unchanged from its position, and its
  type's `step` is at position 1.
- The answer of `length()` is exact, and so is a total in a `Length` of your own. One that doesn't
  fit is never returned.

The proofs have these limits:
- Each type of point is proved with one type of group, key and cause, and with functions that just
  read a field (proved.stet). The proofs trust what Stet's standard library says of itself, such as
  that its sorts work.
- The functions that you pass in may panic or never return. To prove that a call can't panic with
  your own types and functions, put `claim never panics` on the function that makes it. The stricter
  line `must not panic` rejects these calls.

`stet add` reports 8 calls of `panic` and 38 unproved guards, since it counts them without the
package's full proofs. Those guards are still checked at run time. With the built-in types, the
proofs above show that none of them can fail, and that only `length()` can reach a `panic`.

## Points of your own
A `Point` of your own names its type of `Length`, says how long one of its steps is, and gives each
value a whole-number `position`:

```stet
import local/spanjoin { Point, spans }

type Year = distinct Int

Year is Point {
  Length = Int
  step = 1  // One step is one year.
  fn position(self) -> Int { Int(self) - 1970 }
  fn at(position: Int) -> Year { Year(position + 1970) }
}

fn main() {
  terms = spans([(2020, 2030)], term => Year(term.0), term => Year(term.1))
  leave = spans([(2022, 2025)], away => Year(away.0), away => Year(away.1))
  for row in terms.totals(leave, ["Ann"]) {
    // Prints "Ann was away for 3 years of 10".
    Console.print("{row.key} was away for {row.covered} years of {row.whole}")
  }
}
```

- `step` is how far it is from one position to the next, as a value of the `Length`, such as one
  year or one minute. If you leave it out, your program doesn't build.
- That value has to be at position 1, exactly. If it isn't, any call that's given one of the type's
  points panics, and nothing is converted for you. So if your lengths are Durations, count in
  microseconds, and write `step = 1us`. A type that counts minutes is refused.
- The `Length` is a `Point` too, and its zero has to be at position 0. So the years above can't be
  their own `Length`, since they count from 1970, but they can have whole numbers as lengths.
- `at` has to turn a position back into the same value. A call panics if it's given a point, a
  minimum or a shortest gap that doesn't come back, such as one that `position` rounds.
- Later points need greater positions.
- A total that doesn't fit a `Length` of your own may panic. To have it fail with `TotalTooLong`
  instead, say on that type's `Point` line how much it holds, as in `greatest_position = 127`.

Nothing checks that your type has its positions in the right order, states its step truly, or has a
`Length` whose zero is at position 0. If it doesn't, you can get wrong answers with no warning. For
example, a type that counts minutes and says `step = 1us` will have wrong lengths.

// Finds each item's largest overlap without visiting its pairs.
//
// What a right span shares with a left one depends on both, so no one score ranks the right spans
// for every left one. But there are only four ways to overlap, and each of those does have such a
// score. So the winner is one of four finalists.

import ./rule { Criteria, is_match, matches }
import ./stretch { Stretch }
import ./summary { best_matches }
import ./tally { Best, Scored, better, is_as_good }

// For each left item, the first match that shares the most with it. Its score is that length.
pub fn overlaps(lefts: [Stretch], rights: [Stretch], criteria: Criteria) -> List<Scored?> {
  claim never panics
  claim terminates
  claim result.size == lefts.size
  claim every i, left in lefts { is_scored_match(result[i], left, rights, criteria) }
  claim every i, left in lefts {
    every j, right in rights {
      if matches(left, right, criteria) { is_as_good(result[i], scored(left, j, right)) }
    }
  }

  var winners = List<Scored?>.filled(lefts.size, none)
  ways = ways_to_match(criteria)
  for done, way in ways {
    invariant every i, left in lefts {
      every earlier in ways[..done] { is_unbeaten(winners[i], left, rights, earlier, criteria) }
    }

    for left, finalist in finalists(lefts, rights, way, criteria) {
      // A finalist is as good as any match that lies its way, so the others needn't be looked at.
      invariant every i in 0..left { is_unbeaten(winners[i], lefts[i], rights, way, criteria) }

      index = finalist.item?.index else continue
      if not is_match(lefts[left], rights[index], criteria) { continue }

      score = lefts[left].shared_with(rights[index]).length()
      winners[left] = better(winners[left], Scored { index, score })
    }
  }

  winners
}

// Where a right span lies, compared with a left one.
type Way = around | inside | over_start | over_end

fn ways_to_match(criteria: Criteria) -> List<Way> {
  match criteria.rule {
    :within => [:around]
    :contains => [:inside]
    :overlaps | :shares_at_least(_) => [:around, :inside, :over_start, :over_end]
  }
}

// For each left item, the right one that shares the most of those that lie this way.
fn finalists(lefts: [Stretch], rights: [Stretch], way: Way, criteria: Criteria) -> List<Best> {
  proved require ways_to_match(criteria).has(way)
  claim result.size == lefts.size
  claim every best in result {
    if best.item is some(finalist) { finalist.index < rights.size }
  }

  claim every i, left in lefts {
    every j, right in rights {
      if matches(left, right, criteria) and lies(right, way, left) {
        result[i].item is some(finalist)
          and matches(left, rights[finalist.index], criteria)
          and is_as_good(
            scored(left, finalist.index, rights[finalist.index]),
            scored(left, j, right),
          )
      }
    }
  }

  touching = criteria.touching
  holds_instant = Criteria { rule: :within, touching: true }
  match way {
    // These all share the whole of the left span, so they tie.
    :around => best_matches(lefts, rights, Criteria { rule: :within, touching }, _ => 0)
    :inside =>
      best_matches(lefts, rights, Criteria { rule: :contains, touching }, right => right.length())

    // These two may pick a span that's around the left one and isn't the first such. That does no
    // harm, since it then ties with the finalist for `:around`, which is.
    :over_start => {
      starts = lefts.map(left => Stretch { ..left, end: left.start })
      best_matches(starts, rights, holds_instant, right => right.end)
    }
    :over_end => {
      ends = lefts.map(left => Stretch { ..left, start: left.end })
      best_matches(ends, rights, holds_instant, right => -i128(right.start))
    }
  }
}

spec fn lies(right: Stretch, way: Way, left: Stretch) -> Bool {
  match way {
    :around => right.start <= left.start and left.end <= right.end
    :inside => left.start <= right.start and right.end <= left.end
    :over_start => right.start < left.start and right.end < left.end
    :over_end => left.start < right.start and left.end < right.end
  }
}

// A right item, with the length that it shares with `left` as its score.
spec fn scored(left: Stretch, index: Size, right: Stretch) -> Scored {
  Scored { index, score: i128(min(left.end, right.end)) - i128(max(left.start, right.start)) }
}

spec fn is_scored_match(
  winner: Scored?,
  left: Stretch,
  rights: [Stretch],
  criteria: Criteria,
) -> Bool {
  found = winner else return true
  rights.get(found.index) is some(right)
    and matches(left, right, criteria)
    and found == scored(left, found.index, right)
}

// No match that lies this way is better than `winner`.
spec fn is_unbeaten(
  winner: Scored?,
  left: Stretch,
  rights: [Stretch],
  way: Way,
  criteria: Criteria,
) -> Bool {
  every j, right in rights {
    if matches(left, right, criteria) and lies(right, way, left) {
      is_as_good(winner, scored(left, j, right))
    }
  }
}

// Finds each item's largest overlap without visiting its pairs.
//
// What a right span shares with a left one depends on both, so no one score ranks the right spans
// for every left one. But there are only four ways to overlap, and each of those does have such a
// score. So the winner is one of four finalists.

import ./rule { Criteria, is_match }
import ./stretch { Stretch }
import ./summary { best_matches }
import ./tally { Best, Scored, better }

// For each left item, the first match that shares the most with it. Its score is that length.
pub fn overlaps(lefts: [Stretch], rights: [Stretch], criteria: Criteria) -> List<Scored?> {
  var winners = List<Scored?>.filled(lefts.size, none)
  for way in ways_to_match(criteria) {
    for left, finalist in finalists(lefts, rights, way, criteria.touching) {
      index = finalist.item?.index else continue
      if not is_match(lefts[left], rights[index], criteria) { continue }

      score = lefts[left].shared_with(rights[index]).length()
      winners[left] = better(winners[left], Scored { index, score })
    }
  }

  winners
}

// Where a right span lies, compared with a left one.
type Way = around | inside | over_start | over_end

fn ways_to_match(criteria: Criteria) -> List<Way> {
  match criteria.rule {
    :within => [:around]
    :contains => [:inside]
    :overlaps | :shares_at_least(_) => [:around, :inside, :over_start, :over_end]
  }
}

// For each left item, the right one that shares the most of those that lie this way.
fn finalists(lefts: [Stretch], rights: [Stretch], way: Way, touching: Bool) -> List<Best> {
  holds_instant = Criteria { rule: :within, touching: true }
  match way {
    // These all share the whole of the left span, so they tie.
    :around => best_matches(lefts, rights, Criteria { rule: :within, touching }, _ => 0)
    :inside =>
      best_matches(lefts, rights, Criteria { rule: :contains, touching }, right => right.length())

    // These two may pick a span that's around the left one and isn't the first such. That does no
    // harm, since it then ties with the finalist for `:around`, which is.
    :over_start => {
      starts = lefts.map(left => Stretch { ..left, end: left.start })
      best_matches(starts, rights, holds_instant, right => right.end)
    }
    :over_end => {
      ends = lefts.map(left => Stretch { ..left, start: left.end })
      best_matches(ends, rights, holds_instant, right => -i128(right.start))
    }
  }
}

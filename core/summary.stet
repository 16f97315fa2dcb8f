// Works out something about each item's matches without visiting them, so the time doesn't depend
// on how many there are.

import ./prefix_tree { PrefixTree }
import ./rule { Criteria }
import ./stretch { Stretch }
import ./tally { Best, Scored, Tally }
import ./window { Window, windows }

// The number of matches that each left item has.
pub fn counts(lefts: [Stretch], rights: [Stretch], criteria: Criteria) -> List<Int> {
  var totals = List.filled(lefts.size, 0)
  summarize(windows(lefts, :left, criteria), windows(rights, :right, criteria), edit totals, _ => 1)
  totals
}

// The match with the highest score that each left item has, if it has any.
pub fn best_matches(
  lefts: [Stretch],
  rights: [Stretch],
  criteria: Criteria,
  score_of: fn(Stretch) -> i128,
) -> List<Best> {
  var best = List.filled(lefts.size, Best.empty())
  summarize(
    windows(lefts, :left, criteria),
    windows(rights, :right, criteria),
    edit best,
    index => Best { item: Scored { index, score: score_of(rights[index]) } },
  )

  best
}

// Sets each left window's summary to the values of the right items that match it, combined.
//
// Both lists are in order of low edge, and the sweep runs backward. A right window's value goes
// into the tree once the sweep has got back to its high edge, at its place in `rights`. A left
// window's matches are then the values at the front of the tree, as far as its own high edge.
fn summarize<T: Tally>(
  lefts: [Window],
  rights: [Window],
  edit summaries: [T],
  value_of: fn(Size) -> T,
) {
  var waiting = List.filled_by(rights.size, at => at)
  waiting.sort_by_int(at => rights[at].high)
  waiting.sort_by_int(at => rights[at].group)

  var tree = PrefixTree<T>.new(rights.size)
  for left in reverse lefts {
    while waiting.last() is some(at) and left.opens_by(rights[at]) {
      tree.add(at, value_of(rights[at].index))
      _ = waiting.pop()
    }

    reached = rights.partition_point(right => right.opens_by(left))
    summaries[left.index] = tree.before(reached)
  }
}

// Works out something about each item's matches without visiting them, so the time doesn't depend
// on how many there are.

import ./counting { one_for_each }
import ./prefix_tree { PrefixTree }
import ./rule { Criteria, matches }
import ./stretch { Stretch }
import ./tally { Best, Scored, Tally, is_as_good }
import ./window { Window, are_in_order, windows }

// The number of matches that each left item has.
pub fn counts(lefts: [Stretch], rights: [Stretch], criteria: Criteria) -> List<Int> {
  claim result.size == lefts.size
  claim every index, left in lefts {
    result[index] == rights.count(right => matches(left, right, criteria))
  }

  (left_windows, right_windows) =
    (windows(lefts, :left, criteria), windows(rights, :right, criteria))
  var totals = List.filled(lefts.size, 0)
  ones = List.filled(rights.size, 1)
  summarize(left_windows, right_windows, ones, edit totals)
  prove every left in left_windows {
    totals[left.index] == rights.count(right => matches(lefts[left.index], right, criteria))
  } by {
    met = right_windows.filter(right => left.meets(right))
    prove totals[left.index] == met.size
    one_for_each(
      met.map(right => Int(right.index)),
      rights.map(right => matches(lefts[left.index], right, criteria)),
    )
  }

  totals
}

// The match with the highest score that each left item has, if it has any.
pub fn best_matches(
  lefts: [Stretch],
  rights: [Stretch],
  criteria: Criteria,
  score_of: fn(Stretch) -> i128,
) -> List<Best> {
  claim result.size == lefts.size
  claim every i, left in lefts {
    if result[i].item is some(best) {
      best.index < rights.size
        and matches(left, rights[best.index], criteria)
        and best.score == score_of(rights[best.index])
    }
  }

  claim every i, left in lefts {
    every index, right in rights {
      if matches(left, right, criteria) {
        is_as_good(result[i].item, Scored { index, score: score_of(right) })
      }
    }
  }

  var best = List.filled(lefts.size, Best.empty())
  scores = List.filled_by(rights.size, index => Best {
    item: Scored { index, score: score_of(rights[index]) },
  })

  summarize(windows(lefts, :left, criteria), windows(rights, :right, criteria), scores, edit best)
  best
}

// Sets each left window's summary to the values of the right items that match it, combined.
//
// Both lists are in order of low edge, and the sweep runs backward. A right window's value goes
// into the tree once the sweep has got back to its high edge, at its place in `rights`. A left
// window's matches are then the values at the front of the tree, as far as its own high edge.
fn summarize<T: Tally>(lefts: [Window], rights: [Window], values: [T], edit summaries: [T]) {
  proved require are_in_order(lefts), lefts.all_distinct(window => window.index)
  proved require are_in_order(rights), every left in lefts { left.index < summaries.size }
  proved require every right in rights { right.index < values.size }
  proved require every value in values { value.is_tally_of([value]) }
  claim never panics
  claim terminates
  claim summaries.size == old summaries.size
  claim every left in lefts {
    summaries[left.index].is_tally_of(met_by(left, rights, values))
  }

  claim every index in 0..summaries.size {
    identical(summaries[index], (old summaries)[index]) or any left in lefts { left.index == index }
  }

  var waiting = by_high_edge(rights)
  var tree = PrefixTree<T>.new(rights.size)
  for done, left in reverse lefts {
    invariant is_queue(waiting, rights) and holds_the_rest(tree.slots, waiting, rights, values)

    // Low edges only fall, so nothing that's in the tree closed before an earlier window opened.
    invariant every at in 0..rights.size {
      waiting.has(at) or every earlier in lefts[..done] { earlier.opens_by(rights[at]) }
    }

    invariant every later in lefts[done..] {
      summaries[later.index].is_tally_of(met_by(later, rights, values))
    }

    while waiting.last() is some(at) and left.opens_by(rights[at]) {
      invariant is_queue(waiting, rights) and holds_the_rest(tree.slots, waiting, rights, values)
      invariant every k in 0..rights.size { waiting.has(k) or left.opens_by(rights[k]) }

      tree.fill(at, values[rights[at].index])
      _ = waiting.pop()
    }

    prove every k in 0..rights.size { waiting.has(k) != left.opens_by(rights[k]) }
    reached = rights.partition_point(right => right.opens_by(left))
    prove identical(tree.slots[..reached], met_by(left, rights, values)[..reached])
    prove every value in met_by(left, rights, values)[reached..] { identical(value, T.empty()) }
    summaries[left.index] = tree.before(reached)
  }
}

// The places of the windows in their list, in order of group and then high edge.
fn by_high_edge(all: [Window]) -> List<Size> {
  claim never panics
  claim terminates
  claim is_queue(result, all) and every at in 0..all.size { result.has(at) }

  var places = List<Size>.filled_by(all.size, at => at)
  places.sort_by_int(at => all[at].high)
  places.sort_by_int(at => all[at].group)
  places
}

// The places are in order of high edge, and none is there twice.
spec fn is_queue(places: [Size], all: [Window]) -> Bool {
  (every at in places { at < all.size }) and every j in 0..places.size {
    every i in 0..j {
      (a, b) = (all[places[i]], all[places[j]])
      places[i] != places[j] and (a.group, a.high) <= (b.group, b.high)
    }
  }
}

// Each slot has its value, unless that's still waiting.
spec fn holds_the_rest<T: Tally>(
  slots: [T],
  waiting: [Size],
  rights: [Window],
  values: [T],
) -> Bool {
  slots.size == rights.size and every at, right in rights {
    identical(slots[at], if waiting.has(at) { T.empty() } else { value_of(right, values) })
  }
}

// The right windows' values, with an empty one for each window that `left` doesn't meet.
spec fn met_by<T: Tally>(left: Window, rights: [Window], values: [T]) -> List<T> {
  rights.map(right => if left.meets(right) { value_of(right, values) } else { T.empty() })
}

spec fn value_of<T: Tally>(right: Window, values: [T]) -> T {
  if right.index < values.size { values[right.index] } else { T.empty() }
}

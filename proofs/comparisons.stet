// Lemmas for the claims in proved.stet that compare counts with pairs, and totals with pieces.
// Nothing here is compiled.

part of proved

// If an item has a pair for each match and no others, it has as many pairs as matches.
proof fn one_pair_for_each<P: Point>(pairs: [Pair<P>], left: Int, are_matches: [Bool]) {
  require pairs.all_distinct(pair => (pair.left, pair.right))
  require every pair in pairs {
    if pair.left == left { pair.right < are_matches.size and are_matches[pair.right] }
  }

  require every right, is_match in are_matches {
    if is_match {
      any pair in pairs { pair.left == left and pair.right == right }
    }
  }

  claim pairs.count(pair => pair.left == left) == are_matches.count(is_match => is_match)

  one_for_each(pairs.filter(pair => pair.left == left).map(pair => Int(pair.right)), are_matches)
}

// If each item's pieces are right, then a key's pieces add up to its totals.
proof fn pieces_add_up<P: Point, Group: Key>(
  left: Spans<P, Group>,
  right: Spans<P, Group>,
  keys: [Text],
  key: Text,
  covered: [List<Span<P>>],
  uncovered: [List<Span<P>>],
  shortest: Int,
) {
  require keys.size == left.item_count(), covered.size == keys.size, uncovered.size == keys.size
  require every index in 0..keys.size {
    every group: Group {
      every position: Int {
        if left.includes(index, group, position) {
          covered[index].count(piece => piece.holds(position))
              == Int(right.counts_as_covered(group, position, shortest))
            and uncovered[index].count(piece => piece.holds(position))
              == Int(not right.counts_as_covered(group, position, shortest))
        }
      }
    }
  }

  claim left.covered_time_with_gaps(keys, key, right, shortest) == time_in(covered, left, keys, key)
  claim left.whole_time(keys, key)
    == left.covered_time_with_gaps(keys, key, right, shortest) + time_in(uncovered, left, keys, key)

  spanjoin.opposites_add_up(
    left,
    keys,
    key,
    (group, position) => right.counts_as_covered(group, position, shortest),
    (group, position) => is_in(uncovered, left, keys, key, group, position),
  )
  spanjoin.opposites_add_up(
    left,
    keys,
    key,
    (group, position) => is_in(covered, left, keys, key, group, position),
    (group, position) => is_in(uncovered, left, keys, key, group, position),
  )
}

// Finds the matching pairs, in time that depends on how many there are.

import ./rule { Criteria }
import ./stretch { Stretch }
import ./window { Window, windows }

// The indexes of two items that match.
pub data Link { left: Size, right: Size }

// Returns each matching pair once, in order of left index and then right index.
pub fn links(lefts: [Stretch], rights: [Stretch], criteria: Criteria) -> List<Link> {
  var found = sweep(windows(lefts, :left, criteria), windows(rights, :right, criteria))
  found.sort_by_int(link => link.right)
  found.sort_by_int(link => link.left)
  found
}

// Both lists are in order of low edge. Each left window walks along the right ones that open by its
// high edge. Each of those either matches it, or closed before it opened and so can't match a later
// one either. That one is unlinked, and never looked at again.
fn sweep(lefts: [Window], rights: [Window]) -> List<Link> {
  var found = List<Link>()

  // A walk that has got as far as `from` carries on at `next[from]`.
  var next = List.filled_by(rights.size + 1, at => at)
  for left in lefts {
    var from = 0
    while next[from] < rights.size and rights[next[from]].opens_by(left) {
      at = next[from]
      if left.opens_by(rights[at]) {
        found.push(Link { left: left.index, right: rights[at].index })
        from = at + 1
      } else {
        next[from] = next[at + 1]
      }
    }
  }

  found
}

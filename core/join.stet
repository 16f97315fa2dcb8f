// Finds the matching pairs, in time that depends on how many there are.

import ./rule { Criteria, matches }
import ./stretch { Stretch }
import ./window { Window, are_in_order, window_at, windows }

// The indexes of two items that match.
pub data Link { left: Size, right: Size }

// Returns each matching pair once, in order of left index and then right index.
pub fn links(lefts: [Stretch], rights: [Stretch], criteria: Criteria) -> List<Link> {
  claim never panics
  claim terminates
  claim every link in result {
    link.left < lefts.size
      and link.right < rights.size
      and matches(lefts[link.left], rights[link.right], criteria)
  }

  claim every left in 0..lefts.size {
    every right in 0..rights.size {
      if matches(lefts[left], rights[right], criteria) { result.has(Link { left, right }) }
    }
  }

  claim every j in 0..result.size {
    every i in 0..j {
      (result[i].left, result[i].right) < (result[j].left, result[j].right)
    }
  }

  var found = sweep(windows(lefts, :left, criteria), windows(rights, :right, criteria))
  found.sort_by_int(link => link.right)
  found.sort_by_int(link => link.left)
  found
}

// Both lists are in order of low edge. Each left window walks along the right ones that open by its
// high edge. Each of those either matches it, or closed before it opened and so can't match a later
// one either. That one is unlinked, and never looked at again.
fn sweep(lefts: [Window], rights: [Window]) -> List<Link> {
  proved require are_in_order(lefts), lefts.all_distinct(window => window.index)
  proved require are_in_order(rights), rights.all_distinct(window => window.index)
  claim never panics
  claim terminates
  claim every link in result { is_among(link, lefts, rights) }
  claim every left in lefts { has_links(result, left, rights) }
  claim result.all_distinct(link => link)

  var found = List<Link>()

  // A walk that has got as far as `from` carries on at `next[from]`.
  var next = List.filled_by(rights.size + 1, at => at)
  for done, left in lefts {
    // This is `leads_forward`, in the form that removes the guards in `walk`.
    invariant next.size == rights.size + 1
      and every at in 0..next.size { at <= next[at] <= rights.size }

    invariant every link in found { is_among(link, lefts[..done], rights) }

    // Low edges only rise, so what closed before an earlier window opened is no use to this one.
    invariant done == lefts.size or only_skips_closed(next, rights, lefts[done])

    walk(left, rights, edit next, edit found)
  }

  found
}

// Adds the links of one left window. It's inline so that the compiler can see, without the claims,
// that its indexes are in range and its loop ends.
inline fn walk(left: Window, rights: [Window], edit next: [Int], edit found: List<Link>) {
  proved require are_in_order(rights), rights.all_distinct(window => window.index)
  proved require leads_forward(next, rights.size), only_skips_closed(next, rights, left)
  proved require found.all_distinct(link => link), every link in found { link.left != left.index }
  claim leads_forward(next, rights.size) and only_skips_closed(next, rights, left)
  claim (old found).is_prefix_of(found) and found.all_distinct(link => link)
  claim every k in (old found.size)..found.size {
    any right in rights { joins(found[k], left, right) }
  }

  claim has_links(found, left, rights)
  claim never panics
  claim terminates

  var from = 0
  while next[from] < rights.size and rights[next[from]].opens_by(left) {
    invariant every k in 0..next.size { k <= next[k] <= rights.size }
    invariant every k in (old found.size)..found.size {
      any i in 0..from { joins(found[k], left, rights[i]) }
    }

    decreases rights.size - next[from]

    at = next[from]
    if left.opens_by(rights[at]) {
      found.push(Link { left: left.index, right: rights[at].index })
      from = at + 1
    } else {
      next[from] = next[at + 1]
    }
  }
}

spec fn joins(link: Link, left: Window, right: Window) -> Bool {
  link.left == left.index and link.right == right.index and left.meets(right)
}

spec fn is_among(link: Link, lefts: [Window], rights: [Window]) -> Bool {
  any left in lefts {
    any right in rights { joins(link, left, right) }
  }
}

spec fn has_links(found: [Link], left: Window, rights: [Window]) -> Bool {
  every right in rights {
    if left.meets(right) { found.has(Link { left: left.index, right: right.index }) }
  }
}

spec fn leads_forward(next: [Int], size: Int) -> Bool {
  next.size == size + 1 and every at in 0..next.size { at <= next[at] <= size }
}

// Every right window that has been unlinked closed before `left` opened.
spec fn only_skips_closed(next: [Int], rights: [Window], left: Window) -> Bool {
  every from in 0..next.size {
    every at in 0..rights.size {
      if from <= at < next[from] { not left.opens_by(rights[at]) }
    }
  }
}

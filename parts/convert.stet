// Converts the caller's types to the plain numbers that core/ works on, and its answers back.

part of spanjoin

fn convert_rule<Length: Point>(rule: Rule<Length>, touching: Bool) -> Criteria {
  in_steps: Rule<Int> = match rule {
    :overlaps => :overlaps
    :contains => :contains
    :within => :within
    :shares_at_least(length) => :shares_at_least(checked_position(length))
  }

  if rules.has_negative_minimum(in_steps) { fail NegativeMinimum {} }
  Criteria { rule: in_steps, touching }
}

fn convert_minimum<Length: Point>(minimum: Length?) -> Int {
  steps = checked_position(minimum else return 0)
  if steps < 0 { fail NegativeMinimum {} }
  steps
}

fn convert_gap<Length: Point>(gap: ShortestGap<Length>?) -> Int {
  if gap is some(shortest) { shortest.length.position() } else { 0 }
}

fn check_key_count(keys: Size, items: Size) {
  if keys != items { fail WrongKeyCount { keys, items } }
}

// What both kinds of totals start from.
data Setup {
  lefts: List<Stretch>,
  rights: List<Stretch>,
  // For each left item, the index of the first one that has its key.
  firsts: List<Size>,
  covering: Timeline,
  // The minimum, in steps.
  least: Int,
}

// This stops short of adding up, since a split is about 5% slower if that comes before its Ledger
// is made.
fn set_up_totals<P: Point, Group: Key + Copy, K: Key + Copy>(
  left: Spans<P, Group>,
  right: Spans<P, Group>,
  keys: [K],
  minimum: P.Length?,
  gap: ShortestGap<P.Length>?,
) -> Setup {
  least = convert_minimum(minimum)
  (lefts, rights) = line_up(left, right)
  covering = Timeline(bridged_segments(rights, convert_gap(gap)))
  firsts = first_indexes(keys)
  Setup { lefts, rights, firsts, covering, least }
}

fn total<K: Copy, Length: Point>(sum: Sum, keys: [K]) -> Total<K, Length> {
  from keys

  // No other length in a row is greater than its whole.
  if sum.whole > Length.greatest_position { fail TotalTooLong { index: sum.key } }

  Total {
    key: keys[sum.key],
    whole: length_of<Length>(Int(sum.whole)),
    covered: length_of<Length>(Int(sum.covered)),
    uncovered: length_of<Length>(Int(sum.whole - sum.covered)),
  }
}

fn charges<Cause: Key + Copy, Length: Point>(
  shares: [Share],
  causes: [Cause],
) -> List<Charge<Cause, Length>> {
  from causes
  proved require every share in shares {
    share.cause < causes.size and 0 < share.steps <= Length.greatest_position
  }

  claim never panics
  claim terminates
  claim result.size == shares.size and every index, share in shares {
    result[index].cause == causes[share.cause] and result[index].length.position() == share.steps
  }

  claim result.sum(charge => charge.length.position()) == shares.sum(share => share.steps)

  shares.map(share => Charge {
    cause: causes[share.cause],
    length: length_of<Length>(Int(share.steps)),
  })
}

// Converts both lists, with one numbering for their groups.
fn line_up<P: Point, Group: Key + Copy>(
  left: Spans<P, Group>,
  right: Spans<P, Group>,
) -> (List<Stretch>, List<Stretch>) {
  claim never panics
  claim terminates
  claim have_same_ends(result.0, left.spans) and have_same_ends(result.1, right.spans)
  claim every i in 0..left.groups.size {
    every j in 0..right.groups.size {
      (result.0[i].group == result.1[j].group) == (left.groups[i] == right.groups[j])
    }
  }

  claim have_same_groups(left, result.0, left, result.0)

  var numbers = Map<Group, Size>()
  lefts = stretches(left.spans, left.groups, edit numbers)
  (lefts, stretches(right.spans, right.groups, edit numbers))
}

fn pair<P: Point>(lefts: [Stretch], rights: [Stretch], left: Size, right: Size) -> Pair<P> {
  Stretch { start, end, .. } = lefts[left].shared_with(rights[right])
  Pair { left, right, shared: Span { start: P.at(start), end: P.at(end) } }
}

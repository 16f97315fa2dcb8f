fn try_rule(left: (Int, Int), right: (Int, Int), rule: Rule<Int>, touching: Bool) -> Bool {
  is_match(
    Stretch { group: 0, start: left.0, end: left.1 },
    Stretch { group: 0, start: right.0, end: right.1 },
    Criteria { rule, touching },
  )
}

test try_rule {
  (0, 5), (4, 9), :overlaps, false           => true
  (0, 5), (5, 9), :overlaps, false           => false
  (0, 5), (5, 9), :overlaps, true            => true
  (0, 5), (6, 9), :overlaps, true            => false
  (0, 5), (0, 5), :contains, false           => true
  (0, 5), (1, 6), :contains, false           => false
  (1, 4), (0, 5), :contains, false           => false
  (1, 4), (0, 5), :within, false             => true
  (0, 5), (2, 9), :shares_at_least(3), false => true
  (0, 5), (3, 9), :shares_at_least(3), true  => false
  (0, 9), (4, 6), :shares_at_least(3), false => false
  (0, 5), (5, 9), :shares_at_least(0), false => false
  (0, 5), (5, 9), :shares_at_least(0), true  => true
}

test "an instant overlaps a span that it's inside, and only touches its edges" {
  rule: Rule<Int> = each(:overlaps, :within, :shares_at_least(0))
  expect try_rule((3, 3), (0, 5), rule, false)

  other = each((3, 5), (0, 3), (3, 3))
  expect not try_rule((3, 3), other, rule, false)
  expect try_rule((3, 3), other, rule, true)
}

test "the ends of Int's range don't overflow" {
  least = Int.min_value()
  greatest = Int.max_value()
  expect try_rule((least, greatest), (least, greatest), :shares_at_least(greatest), false)
  expect not try_rule((least, least + 1), (least, greatest), :shares_at_least(2), false)

  instant = each((least, least), (greatest, greatest))
  rule: Rule<Int> = each(:overlaps, :within)
  expect not try_rule(instant, (least, greatest), rule, false)
  expect try_rule(instant, (least, greatest), rule, true)
}

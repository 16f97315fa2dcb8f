// The items that most tests are written in, and ways to make lists of them.

import random
import spanjoin { Spans, grouped_spans }

pub data Item { start: Int, end: Int, group: Int = 0 }

pub fn item(start: Int, end: Int, group: Int = 0) -> Item { Item { start, end, group } }

pub fn read_items(items: [Item]) -> Spans<Int, Int> {
  grouped_spans(items, item => item.start, item => item.end, item => item.group)
}

pub type PointIndex = u8 where it < 10

// What a test generates in place of an Item.
pub data Sketch { one_end: PointIndex, other_end: PointIndex, is_second_group: Bool }

// There are few points, so that ties, touches and instants are common. They include both ends of
// the range.
pub fn items_of(
  sketches: [Sketch],
  least: Int = Int.min_value(),
  greatest: Int = Int.max_value(),
) -> List<Item> {
  points = [least, least + 1, -2, -1, 0, 1, 2, 5, greatest - 1, greatest]
  sketches.map(sketch => {
    (a, b) = (points[sketch.one_end], points[sketch.other_end])
    item(min(a, b), max(a, b), Int(sketch.is_second_group))
  })
}

// A Sketch with a key or a cause. There are few of those, so that items often share one.
pub data Labeled { sketch: Sketch, label: Label }

pub type Label = Int where 0 <= it < 4

pub data Inputs { lefts: List<Item>, rights: List<Item>, keys: List<Int>, causes: List<Int> }

pub fn inputs_of(
  lefts: [Labeled],
  rights: [Labeled],
  least: Int = Int.min_value(),
  greatest: Int = Int.max_value(),
) -> Inputs {
  Inputs {
    lefts: items_of(lefts.map(each => each.sketch), least, greatest),
    rights: items_of(rights.map(each => each.sketch), least, greatest),
    keys: lefts.map(each => Int(each.label)),
    causes: rights.map(each => Int(each.label)),
  }
}

// Generated lists are short, so this makes long ones: mostly short spans, with a few long ones.
pub fn long_lists(seed: u64) -> (List<Item>, List<Item>) {
  var rng = random.new(seed), items = List<Item>()
  for _ in 0..300 {
    start = rng.below(400) - 200
    longest = if rng.below(20) == 0 { 200 } else { 12 }
    items.push(item(start, start + rng.below(longest), rng.below(3)))
  }

  (items[..140].list(), items[140..].list())
}

// Every span with ends from 0 to 4.
pub fn small_spans() -> List<Item> {
  var items = List<Item>()
  for end in 0..=4 {
    for start in 0..=end { items.push(item(start, end)) }
  }

  items
}

// Joins two lists of spans by overlap, containment or a minimum shared length, and reports the
// parts of each span that nothing covered.

pub module

import ./core/span

pub trait Point = span.Point
pub type Span<P: Point> = span.Span<P>

// The span and the group of each item of a list, in the list's order. Make one with `spans` or
// `grouped_spans`. Results refer to an item by its index in that list.
pub type Spans<P: Point, Group = ()> { spans: List<Span<P>>, groups: List<Group> }
  claim @groups.size == @spans.size
  claim every each in @spans { each.start.position() <= each.end.position() }

// The item at this index ends before it starts.
pub data BackwardSpan { index: Size }

BackwardSpan is Shown {
  fn text(self) -> Text { "the item at index {@index} ends before it starts" }
}

// Reads the spans of items that have no groups. The items can be in any order.
pub fn spans<Item, P: Point>(items: [Item], start: fn(Item) -> P, end: fn(Item) -> P) -> Spans<P>
    fails BackwardSpan {
  grouped_spans(items, start, end, _ => ())
}

// Reads the spans of items that can only match or cover others of an equal group.
pub fn grouped_spans<Item, P: Point, Group: Key + Copy>(
  items: [Item],
  start: fn(Item) -> P,
  end: fn(Item) -> P,
  group: fn(Item) -> Group,
) -> Spans<P, Group> fails BackwardSpan {
  all = items.map(item => Span { start: start(item), end: end(item) })
  if all.find_where(each => each.end.position() < each.start.position()) is some(index) {
    fail BackwardSpan { index }
  }

  Spans { spans: all, groups: items.map(group) }
}

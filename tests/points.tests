import spanjoin { Point, Span, spans }
import ./compare { coverage_agrees, joins_agree, totals_agree }
import ./helpers { greatest, microseconds }
import ./inputs { Labeled, Sketch, inputs_of, items_of }

// A caller's own type of point, whose lengths are in meters.
data Marker { meters: Int }

Marker is Ordered

Marker is Point {
  Length = Int
  step = 1
  fn position(self) -> Int { @meters }
  fn at(position: Int) -> Marker { Marker { meters: position } }
}

test "a caller's own type can be a point" {
  roads = spans([(0, 900)], road => Marker { meters: road.0 }, road => Marker { meters: road.1 })
  works = spans([(700, 950)], work => Marker { meters: work.0 }, work => Marker { meters: work.1 })
  expect roads.pairs(works, :shares_at_least(200)).map(pair => pair.shared)
    == [Span { start: Marker { meters: 700 }, end: Marker { meters: 900 } }]
}

test "a caller's own type agrees with the model" (lefts: List<Sketch>, rights: List<Sketch>) {
  (left, right) = (items_of(lefts), items_of(rights))
  joins_agree<Marker>(left, right, greatest, meters => Marker { meters }, meters => meters)
  coverage_agrees<Marker>(left, right, greatest, meters => Marker { meters }, meters => meters)
}

// A caller's own point, which reaches much further than its built-in length does.
data Tick { micros: Int }

Tick is Ordered

Tick is Point {
  Length = Duration
  step = 1us
  fn position(self) -> Int { @micros }
  fn at(position: Int) -> Tick { Tick { micros: position } }
}

test "a caller's own points total as the model says" (lefts: List<Labeled>, rights: List<Labeled>) {
  inputs = inputs_of(lefts, rights)
  totals_agree<Tick>(inputs, 1 << 60, micros => Tick { micros }, microseconds)
}

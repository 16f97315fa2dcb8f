import spanjoin {
  Charge, NegativeMinimum, Spans, SplitTotal, Total, TotalTooLong, WrongCauseCount, WrongKeyCount,
  grouped_spans, spans,
}
import time { Date }
import ./helpers { greatest, least, march }

// A shift with its worker's name, or an outage with its cause's.
data Event { name: Text, start: Int, end: Int, site: Text }

fn event(name: Str, start: Int, end: Int, site: Str = "") -> Event {
  Event { name, start, end, site }
}

fn by_site(events: [Event]) -> Spans<Int, Text> {
  grouped_spans(events, each => each.start, each => each.end, each => each.site)
}

fn ungrouped(events: [Event]) -> Spans<Int> { spans(events, each => each.start, each => each.end) }

fn names(events: [Event]) -> List<Text> { events.map(each => each.name) }

fn totals(shifts: [Event], outages: [Event], minimum: Int? = none) -> List<Total<Text, Int>> {
  ungrouped(shifts).totals(ungrouped(outages), names(shifts), minimum)
}

fn row<Length: Plain>(
  key: Str,
  whole: Length,
  covered: Length,
  uncovered: Length,
) -> Total<Text, Length> {
  Total { key, whole, covered, uncovered }
}

const day_shifts: List<Event> = [
  event("Ann", 6, 14, "mill"),
  event("Cy", 8, 16, "dock"),
  event("Bo", 14, 22, "mill"),
  event("Ann", 12, 18, "mill"),
]

const day_outages: List<Event> = [
  event("storm", 12, 15, "mill"),
  event("storm", 13, 16, "mill"),
  event("storm", 16, 18, "dock"),
]

test "time counts once for a key, however many shifts or outages include it" {
  expect by_site(day_shifts).totals(by_site(day_outages), names(day_shifts))
    == [row("Ann", 12, 4, 8), row("Cy", 8, 0, 8), row("Bo", 8, 2, 6)]
}

test "a minimum keeps the rows that have that much covered in all" {
  shifts = [event("Ann", 0, 480), event("Bo", 480, 960), event("Ann", 1440, 1920)]
  outages = [event("fuse", 100, 112), event("fuse", 470, 509), event("fuse", 1500, 1508)]
  expect totals(shifts, outages, 30) == [row("Ann", 960, 30, 930)]
  expect totals(shifts, outages, each(29, 0, none))
    == [row("Ann", 960, 30, 930), row("Bo", 480, 29, 451)]
  expect totals(shifts, outages, 31) == []
  expect totals(shifts, outages, -1) fails NegativeMinimum {}
  expect totals([], [], -1) fails NegativeMinimum {}
}

test "an instant has a row of zeros, and either list can be empty" {
  storm = [event("storm", 0, 10)]
  expect totals([event("Di", 5, 5)], storm) == [row("Di", 0, 0, 0)]
  expect totals([], storm) == []
  expect totals([event("Ann", 6, 14)], []) == [row("Ann", 8, 0, 8)]
}

test "huge spans only fail if a row that would be returned doesn't fit" {
  endless = [event("storm", least, greatest)]
  expect totals([event("Ann", 0, greatest), event("Bo", -1, 0)], endless)
    == [row("Ann", greatest, greatest, 0), row("Bo", 1, 1, 0)]

  both = [event("Ann", 0, greatest), event("Ann", -1, 0)]
  expect totals(both, endless) fails TotalTooLong { index: 0 }
  expect totals(both, []) fails TotalTooLong { index: 0 }
  expect totals(both, [], 1) == []
}

test "the failure names the first row that's wanted and doesn't fit" {
  shifts = [
    event("Ann", least, 1),
    event("Bo", 1, 2),
    event("Cy", -1, 0),
    event("Di", least, greatest),
    event("Cy", 0, greatest),
  ]
  expect totals(shifts, [event("fuse", 1, 2)], 1) fails TotalTooLong { index: 2 }
}

test "there has to be one key for each left item" {
  (worked, dark) = (by_site(day_shifts), by_site(day_outages))
  expect worked.totals(dark, [1, 2, 3]) fails WrongKeyCount { keys: 3, items: 4 }
  expect worked.totals(dark, [1, 2, 3, 4, 5], -1) fails WrongKeyCount { keys: 5, items: 4 }
}

test "the totals of dates are in days" {
  stays = spans([(1, 8), (5, 10)], stay => march(stay.0), stay => march(stay.1))
  closures = spans([0], _ => Date { year: 2027, month: 2, day: 27 }, _ => march(3))
  guests: List<Text> = ["Ann", "Ann"]
  expect stays.totals(closures, guests) == [row("Ann", 9, 2, 7)]
}

fn as_hours(events: [Event]) -> Spans<Moment, Text> {
  midnight = march(1).start_of_day()
  grouped_spans(
    events,
    each => midnight + each.start * 1h,
    each => midnight + each.end * 1h,
    each => each.site,
  )
}

test "the totals of moments are durations" {
  (worked, dark) = (as_hours(day_shifts), as_hours(day_outages))
  expect worked.totals(dark, names(day_shifts))
    == [row("Ann", 12h, 4h, 8h), row("Cy", 8h, 0h, 8h), row("Bo", 8h, 2h, 6h)]
  expect worked.totals(dark, names(day_shifts), minimum: 3h) == [row("Ann", 12h, 4h, 8h)]
}

fn split(shifts: [Event], outages: [Event]) -> List<SplitTotal<Text, Text, Int>> {
  ungrouped(shifts).totals_by_cause(ungrouped(outages), names(shifts), names(outages))
}

fn charged(total: Total<Text, Int>, causes: [(Text, Int)]) -> SplitTotal<Text, Text, Int> {
  Total { key, whole, covered, uncovered } = total
  charges = causes.map(((cause, length)) => Charge { cause, length })
  SplitTotal { key, whole, covered, uncovered, causes: charges }
}

test "someone who's booked at two sites at once counts at both" {
  shifts = [event("Ann", 6, 14, "mill"), event("Ann", 10, 18, "dock")]
  outages = [
    event("storm", 12, 16, "mill"),
    event("storm", 8, 13, "dock"),
    event("storm", 0, 24, "yard"),
  ]
  expect by_site(shifts).totals_by_cause(by_site(outages), names(shifts), names(outages))
    == [charged(row("Ann", 16, 5, 11), [("storm", 5)])]
}

test "time is charged to the outage that started first, and causes come longest first" {
  outages = [
    event("fuse", 5, 9),
    event("storm", 4, 8),
    event("repairs", 11, 13),
    event("fuse", 11, 14),
    event("flood", 12, 13),
    event("surge", 10, 10),
  ]
  expect split([event("Ann", 6, 14), event("Bo", 7, 13)], outages) == [
    charged(row("Ann", 8, 6, 2), [("fuse", 2), ("storm", 2), ("repairs", 2)]),
    charged(row("Bo", 6, 4, 2), [("repairs", 2), ("fuse", 1), ("storm", 1)]),
  ]
}

test "causes of equal length come in order of first appearance in any group" {
  shifts = [event("Ann", 0, 100, "mill"), event("Ann", 0, 100, "dock")]
  outages = [
    event("flood", 0, 5, "yard"),
    event("storm", 10, 20, "mill"),
    event("flood", 30, 40, "mill"),
    event("fuse", 50, 54, "mill"),
    event("fuse", 10, 16, "dock"),
  ]
  expect by_site(shifts).totals_by_cause(by_site(outages), names(shifts), names(outages))
    == [charged(row("Ann", 200, 30, 170), [("flood", 10), ("storm", 10), ("fuse", 10)])]
}

test "swapping the lists tells who bore each cause" {
  outages = [event("storm", 4, 8), event("fuse", 10, 16), event("storm", 20, 24)]
  expect split(outages, [event("Ann", 6, 14), event("Bo", 12, 22)]) == [
    charged(row("storm", 8, 4, 4), [("Ann", 2), ("Bo", 2)]),
    charged(row("fuse", 6, 6, 0), [("Ann", 4), ("Bo", 2)]),
  ]
}

test "a row with nothing covered has no causes" {
  storm = [event("storm", 0, 10)]
  expect split([event("Di", 5, 5)], storm) == [charged(row("Di", 0, 0, 0), [])]
  expect split([], storm) == []
  expect split([event("Ann", 6, 14)], []) == [charged(row("Ann", 8, 0, 8), [])]
}

test "a cause can be charged the greatest Int" {
  endless = [event("storm", least, greatest)]
  expect split([event("Ann", 0, greatest)], endless)
    == [charged(row("Ann", greatest, greatest, 0), [("storm", greatest)])]
  expect split([event("Ann", 0, greatest), event("Ann", -1, 0)], endless) fails TotalTooLong {
    index: 0,
  }
}

test "a split checks the keys, then the causes, and then the minimum" {
  (worked, dark) = (by_site(day_shifts), by_site(day_outages))
  (keys, causes) = (names(day_shifts), names(day_outages))
  expect worked.totals_by_cause(dark, causes, keys, -1) fails WrongKeyCount { keys: 3, items: 4 }
  expect worked.totals_by_cause(dark, keys, keys, -1) fails WrongCauseCount { causes: 4, items: 3 }
  expect worked.totals_by_cause(dark, keys, [1, 2]) fails WrongCauseCount { causes: 2, items: 3 }
  expect worked.totals_by_cause(dark, keys, causes, -1) fails NegativeMinimum {}
}

// Uses the same two labels as groups, as keys and as causes.
fn serves_as_labels<Label: Key + Copy>(one: Label, other: Label) {
  labels = [one, other, one]
  all = grouped_spans([0, 1, 2], start => start, start => start + 3, index => labels[index])
  expect all.totals(all, labels).map(each => (each.key, each.whole)) == [(one, 5), (other, 3)]
  expect all.totals_by_cause(all, labels, labels).flat_map(each => each.causes)
    == [Charge { cause: one, length: 5 }, Charge { cause: other, length: 3 }]
}

test "keys and causes can be of any type that a group can" {
  serves_as_labels<Str>("Ann", "Bo")
  serves_as_labels<Int?>(none, 1)
  serves_as_labels<List<Int>>([], [1])
  serves_as_labels((march(1), true), (march(1), false))
  serves_as_labels(event("Ann", 0, 1), event("Ann", 0, 2))
}

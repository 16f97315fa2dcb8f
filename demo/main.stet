// Who was affected by the day's power outages, and for how long?

import spanjoin { Span, grouped_spans }
import time { Date }

data Shift { worker: Text, site: Text, start: Moment, end: Moment }
data Outage { cause: Text, site: Text, start: Moment, end: Moment }

const day = Date { year: 2027, month: 3, day: 1 }

fn at(since_midnight: Duration) -> Moment { day.start_of_day() + since_midnight }

fn clock(moment: Moment) -> Text {
  minutes = (moment - day.start_of_day()) / 1m
  "{(minutes / 60).zero_pad(2)}:{(minutes % 60).zero_pad(2)}"
}

fn describe(span: Span<Moment>) -> Text {
  "{clock(span.start)}-{clock(span.end)} ({span.length() / 1m} min)"
}

fn main() {
  shifts = [
    Shift { worker: "Ann", site: "mill", start: at(6h), end: at(14h) },
    Shift { worker: "Bo", site: "mill", start: at(14h), end: at(22h) },
    Shift { worker: "Cy", site: "dock", start: at(8h), end: at(16h) },
    Shift { worker: "Ann", site: "mill", start: at(12h), end: at(15h) },
  ]

  outages = [
    Outage { cause: "storm", site: "mill", start: at(13h), end: at(14h + 30m) },
    Outage { cause: "fuse", site: "mill", start: at(9h), end: at(9h + 10m) },
    Outage { cause: "repairs", site: "dock", start: at(16h), end: at(18h) },
  ]

  // An outage only affects the shifts at its own site.
  worked = grouped_spans(shifts, shift => shift.start, shift => shift.end, shift => shift.site)
  dark = grouped_spans(outages, outage => outage.start, outage => outage.end, outage => outage.site)

  Console.print("Who was affected:")
  for pair in worked.pairs(dark) {
    Console.print(
      "  {shifts[pair.left].worker}: {outages[pair.right].cause}, {describe(pair.shared)}"
    )
  }

  Console.print("Each shift's worst outage:")
  for index, largest in worked.largest_overlaps(dark) {
    cause = if largest is some(pair) { outages[pair.right].cause } else { "none" }
    Console.print("  {shifts[index].worker}: {cause}")
  }

  // To ask about the other list's items, swap the two lists.
  Console.print("Shifts that lost 30 minutes or more:")
  for index, count in dark.counts(worked, :shares_at_least(30m)) {
    Console.print("  {outages[index].cause}: {count}")
  }

  Console.print("When there was power:")
  for index, pieces in worked.coverage(dark) {
    Console.print("  {shifts[index].worker}: {pieces.uncovered.map(describe).join(", ")}")
  }

  // Ann's two shifts overlap, and the time that they share only counts once.
  workers = shifts.map(shift => shift.worker)
  Console.print("Time lost in all:")
  for row in worked.totals(dark, workers) {
    Console.print("  {row.key}: {row.covered / 1m} of {row.whole / 1m} min")
  }

  Console.print("Why, for those who lost 30 minutes or more:")
  causes = outages.map(outage => outage.cause)
  for row in worked.totals_by_cause(dark, workers, causes, minimum: 30m) {
    charges = row.causes.map(charge => "{charge.cause} {charge.length / 1m} min")
    Console.print("  {row.key}: {charges.join(", ")}")
  }
}

// Splits a key's covered time by cause, in steps. A cause is known by the index of the first right
// item that has it.

import ./measure { shared_is_counted, time_where }
import ./timeline { Segment, Timeline, all_shared, are_in_order, hold, only_those_met, shared }

pub data Share { cause: Size, steps: i128 }

// What the right items cover, both as a whole and for each cause that any of it is charged to.
pub type Ledger {
  pub readonly cover: Timeline,
  pub readonly cause_of_item: List<Size>,
  timeline_of_cause: Map<Size, Timeline>,
  // For each group, the causes that are charged any of its time.
  causes_in_group: List<List<Size>>,
}
  claim lists_every_cause(@causes_in_group, @cover.segments, @cause_of_item)
  claim every listed in @causes_in_group {
    listed.all_distinct(cause => cause) and every cause in listed { @timeline_of_cause.has(cause) }
  }
  claim every cause, timeline in @timeline_of_cause {
    timeline.segments == charged_to(cause, @cover.segments, @cause_of_item)
  }

// `causes` has each right item's cause.
pub fn Ledger.new(take cover: Timeline, take causes: List<Size>) -> Ledger {
  proved require every segment in cover.segments { segment.index < causes.size }
  proved require every cause in causes { cause < causes.size }
  claim never panics
  claim terminates
  claim identical(result.cover, cover) and result.cause_of_item == causes

  var timeline_of_cause = Map<Size, Timeline>()
  for cause, segments in cover.segments.group_by(segment => causes[segment.index]) {
    prove segments == charged_to(cause, cover.segments, causes)
    timeline_of_cause[cause] = Timeline(segments)
  }

  causes_in_group = causes_by_group(cover.segments, causes)
  Ledger { cover, cause_of_item: causes, timeline_of_cause, causes_in_group }
}

// The result ends at the last group that has a segment. A set for each group would be simpler than
// a list, but makes the split slower if there are many groups or causes.
fn causes_by_group(segments: [Segment], causes: [Size]) -> List<List<Size>> {
  proved require are_in_order(segments), every segment in segments { segment.index < causes.size }
  proved require every cause in causes { cause < causes.size }
  claim never panics
  claim terminates
  claim lists_every_cause(result, segments, causes)
  claim every listed in result {
    listed.all_distinct(cause => cause) and every cause in listed {
      any segment in segments { causes[segment.index] == cause }
    }
  }

  groups = if segments.last() is some(last) { last.group() + 1 } else { 0 }
  var causes_in_group = List.filled(groups, List<Size>())
  var latest_group = List.filled(causes.size, -1)
  for done, segment in segments {
    // The groups come in order, so a cause is new to this one unless it's the latest to list it.
    invariant every cause, latest in latest_group {
      (done == segments.size or latest <= segments[done].group())
        and (latest == -1 or (0 <= latest < groups and causes_in_group[latest].has(cause)))
    }

    invariant every group, listed in causes_in_group {
      listed.all_distinct(cause => cause)
        and every cause in listed { cause < causes.size and group <= latest_group[cause] }
    }

    (group, cause) = (segment.group(), causes[segment.index])
    if latest_group[cause] != group {
      latest_group[cause] = group
      causes_in_group[group].push(cause)
    }
  }

  causes_in_group
}

// Each cause that's charged for any part of `own`, longest first, and then in order of cause.
pub fn Ledger.shares(self, own: [Segment]) -> List<Share> {
  proved require are_in_order(own)
  claim never panics
  claim terminates
  claim every share in result {
    @cause_of_item.has(share.cause)
      and 0 < share.steps
      and share.steps == @time_charged(share.cause, own)
  }

  claim every cause in @cause_of_item {
    @time_charged(cause, own) == 0 or any share in result { share.cause == cause }
  }

  claim every share in result { share.steps <= result.sum(each => each.steps) }
  claim result.sum(share => share.steps) == time_where(own, at => hold(@cover.segments, at))
  claim every j in 0..result.size {
    every i in 0..j {
      (-result[i].steps, result[i].cause) < (-result[j].steps, result[j].cause)
    }
  }

  var charged = Map<Size, i128>()
  for done, segment in own {
    invariant every cause, steps in charged {
      @cause_of_item.has(cause) and 0 < steps and (done == own.size or steps <= own[done].start)
    }

    invariant every cause: Size {
      (charged.get(cause) else 0) == @time_charged(cause, own[..done])
    }

    invariant charged.values().sum() == time_where(own[..done], at => hold(@cover.segments, at))

    prove every cause: Size {
      @time_charged(cause, own[..done + 1])
        == @time_charged(cause, own[..done])
          + all_shared(charged_to(cause, @cover.segments, @cause_of_item), segment)
    } by {
      shared_is_counted(charged_to(cause, @cover.segments, @cause_of_item), segment)
    }

    proof shared_is_counted(@cover.segments, segment)
    @charge(segment, edit charged)
  }

  var shares = charged.map((cause, steps) => Share { cause, steps })
  shares.sort_by(share => (-share.steps, share.cause))
  shares
}

// Adds each cause's part of `own` to `charged`. There are two ways to do that, with the same
// result, and this takes the one that has fewer things to visit.
fn Ledger.charge(self, own: Segment, edit charged: Map<Size, i128>) {
  proved require @are_at_most(charged, own.start)
  claim never panics
  claim terminates
  claim @is_charged_for(own, old charged, charged)

  own_causes = @causes_in_group.get(own.group()) else return
  (first, after) = @cover.met_by(own)
  if after - first <= own_causes.size {
    proof met_are_enough(self, first, after, own)
    @charge_each_segment(own, @cover.segments[first..after], edit charged)
  } else {
    @charge_each_cause(own, own_causes, edit charged)
  }
}

// `met` is the segments that overlap `own`.
fn Ledger.charge_each_segment(self, own: Segment, met: [Segment], edit charged: Map<Size, i128>) {
  proved require @are_at_most(charged, own.start), @are_met_by(met, own)
  claim never panics
  claim terminates
  claim @is_charged_for(own, old charged, charged)

  for done, segment in met {
    invariant @are_at_most(charged, own.end)
    invariant done == met.size or @are_at_most(charged, max(own.start, met[done].start))
    invariant has_grown(
      old charged,
      charged,
      cause => met[..done].sum(each => part_for(cause, each, @cause_of_item, own)),
      all_shared(met[..done], own),
    )

    charged.get_or_insert(@cause_of_item[segment.index], 0) += segment.overlap(own)
  }
}

// `causes` is those that are charged any time in `own`'s group.
fn Ledger.charge_each_cause(self, own: Segment, causes: [Size], edit charged: Map<Size, i128>) {
  proved require @are_at_most(charged, own.start)
  proved require @causes_in_group.get(own.group()) is some(listed) and listed == causes
  claim never panics
  claim terminates
  claim @is_charged_for(own, old charged, charged)

  for done, cause in causes {
    invariant @are_at_most(charged, own.end)
    invariant has_grown(
      old charged,
      charged,
      each => if causes[..done].has(each) { @part_of(own, each) } else { 0 },
      shared_by(causes[..done], @cover.segments, @cause_of_item, own),
    )

    timeline = @timeline_of_cause.get(cause) else panic("each cause that's charged has a timeline")
    proof shared_is_counted(timeline.segments, own)
    proof one_more_cause(causes[..done], cause, @cover.segments, @cause_of_item, own)
    steps = timeline.time_in(own)
    if steps > 0 { charged.get_or_insert(cause, 0) += steps }
  }

  prove shared_by(causes, @cover.segments, @cause_of_item, own) == all_shared(@cover.segments, own)
}

pub spec fn charged_to(cause: Size, segments: [Segment], causes: [Size]) -> List<Segment> {
  segments.filter(segment => causes.get(segment.index) == cause)
}

pub spec fn Ledger.time_charged(self, cause: Size, own: [Segment]) -> Int {
  time_where(own, at => hold(charged_to(cause, @cover.segments, @cause_of_item), at))
}

// How much of `own` is charged to a cause.
spec fn Ledger.part_of(self, own: Segment, cause: Size) -> Int {
  all_shared(charged_to(cause, @cover.segments, @cause_of_item), own)
}

// Each entry is for a real cause, and has some time, but no more than `limit`.
spec fn Ledger.are_at_most(self, charged: Map<Size, i128>, limit: Int) -> Bool {
  every cause, steps in charged { @cause_of_item.has(cause) and 0 < steps <= limit }
}

// `after` is `before`, with each cause's part of `own` added.
spec fn Ledger.is_charged_for(
  self,
  own: Segment,
  before: Map<Size, i128>,
  after: Map<Size, i128>,
) -> Bool {
  @are_at_most(after, own.end)
    and has_grown(before, after, cause => @part_of(own, cause), all_shared(@cover.segments, own))
}

spec fn has_grown(
  before: Map<Size, i128>,
  after: Map<Size, i128>,
  added_to: fn(Size) -> Int,
  added_in_all: Int,
) -> Bool {
  after.values().sum() == before.values().sum() + added_in_all and every cause: Size {
    (after.get(cause) else 0) == (before.get(cause) else 0) + added_to(cause)
  }
}

// The segments all overlap `own`, and have all of it that's covered, cause by cause.
spec fn Ledger.are_met_by(self, met: [Segment], own: Segment) -> Bool {
  are_in_order(met)
    and (every segment in met {
      segment.index < @cause_of_item.size and shared(segment, own) > 0
    })
    and all_shared(met, own) == all_shared(@cover.segments, own)
    and every cause: Size {
      met.sum(each => part_for(cause, each, @cause_of_item, own)) == @part_of(own, cause)
    }
}

// Each segment's cause is in the list for its group.
spec fn lists_every_cause(
  causes_in_group: [List<Size>],
  segments: [Segment],
  causes: [Size],
) -> Bool {
  every segment in segments {
    causes.get(segment.index) is some(cause)
      and causes_in_group.get(segment.group()) is some(listed)
      and listed.has(cause)
  }
}

spec fn part_for(cause: Size, segment: Segment, causes: [Size], own: Segment) -> Int {
  if causes.get(segment.index) == cause { shared(segment, own) } else { 0 }
}

// How much of `own` is charged to any of the listed causes.
spec fn shared_by(listed: [Size], segments: [Segment], causes: [Size], own: Segment) -> Int {
  segments.sum(segment => if causes.get(segment.index) is some(cause) and listed.has(cause) {
    shared(segment, own)
  } else {
    0
  })
}

proof fn met_are_enough(ledger: Ledger, first: Int, after: Int, own: Segment) {
  spec segments = ledger.cover.segments

  require 0 <= first <= after <= segments.size
  require every index, segment in segments {
    (first <= index < after) == (shared(segment, own) > 0)
  }

  claim ledger.are_met_by(segments[first..after], own)

  causes = ledger.cause_of_item
  only_those_met(segments, first, after, segment => shared(segment, own))
  prove every cause: Size {
    segments[first..after].sum(each => part_for(cause, each, causes, own))
      == ledger.part_of(own, cause)
  } by {
    only_those_met(segments, first, after, each => part_for(cause, each, causes, own))
    parts_add_up(cause, segments, causes, own)
  }
}

proof fn parts_add_up(cause: Size, segments: [Segment], causes: [Size], own: Segment) {
  claim segments.sum(each => part_for(cause, each, causes, own))
    == all_shared(charged_to(cause, segments, causes), own)

  if segments.size > 0 {
    parts_add_up(cause, segments[..segments.size - 1], causes, own)
  }
}

proof fn one_more_cause(
  listed: [Size],
  cause: Size,
  segments: [Segment],
  causes: [Size],
  own: Segment,
) {
  require not listed.has(cause)
  claim shared_by(listed + [cause], segments, causes, own)
    == shared_by(listed, segments, causes, own)
      + all_shared(charged_to(cause, segments, causes), own)

  if segments.size > 0 {
    one_more_cause(listed, cause, segments[..segments.size - 1], causes, own)
  }
}

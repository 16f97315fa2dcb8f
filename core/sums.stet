// Adds up each key's time, in steps. A key is known by the index of the first item that has it.

import ./measure {
  are_segments_of, counted_once, includes, shared_is_counted, time_of_key, time_where,
}
import ./stretch { Stretch }
import ./timeline { Segment, Timeline, are_in_order, hold, segments_of }

// For each label, the index of the first one that's equal to it.
pub fn first_indexes<Label: Key + Copy>(labels: [Label]) -> List<Size> {
  claim never panics
  claim terminates
  claim are_first_indexes(result, labels)

  var seen = Map<Label, Size>(), firsts = List<Size>()
  for index, label in labels {
    invariant every k in 0..index { seen.get(labels[k]) == firsts[k] and firsts[k] <= k }
    invariant every known, first in seen { first < index and labels[first] == known }

    firsts.push(seen.get_or_insert(label, index))
  }

  firsts
}

// `segments` is all that the key's items take up. The lengths are i128s because they may not fit in
// an Int, and that's no fault unless the key's row is to be returned.
pub data Sum { key: Size, segments: List<Segment>, whole: i128, covered: i128 }

// The sums of the keys that have `minimum` covered or more, in order of key. `keys` has each left
// item's key, and `cover` is what the right items take up.
pub fn by_key(lefts: [Stretch], keys: [Size], cover: Timeline, minimum: Int) -> List<Sum> {
  require keys.size == lefts.size, every key in keys { key < keys.size }
  claim never panics
  claim terminates
  claim every sum in result {
    is_sum_of(sum, lefts, keys, cover.segments) and sum.covered >= minimum
  }

  claim every key in 0..keys.size {
    if keys[key] == key and time_in_cover(lefts, keys, key, cover.segments) >= minimum {
      any sum in result { sum.key == key }
    }
  }

  claim every j in 0..result.size {
    every i in 0..j { result[i].key < result[j].key }
  }

  var stretches_of = List.filled(keys.size, List<Stretch>())
  for index, key in keys {
    invariant every k in 0..index { stretches_of[keys[k]].has(lefts[k]) }
    invariant every owner, stretches in stretches_of {
      every stretch in stretches {
        any k in 0..index { keys[k] == owner and lefts[k] == stretch }
      }
    }

    stretches_of[key].push(lefts[index])
  }

  var found = List<Sum>()
  for key, stretches in stretches_of {
    invariant every sum in found { sum.key < key }

    if keys[key] != key { continue }

    segments = segments_of(stretches)

    // The segments have each of the key's places once, so adding them up counts nothing twice.
    prove are_segments_of(segments, lefts, keys, key)
    proof counted_once(segments, lefts, keys, key, _ => true)
    proof counted_once(segments, lefts, keys, key, at => hold(cover.segments, at))

    sum = add_up(key, segments, cover)
    if sum.covered >= minimum { found.push(sum) }
  }

  found
}

fn add_up(key: Size, take segments: List<Segment>, cover: Timeline) -> Sum {
  proved require are_in_order(segments)
  claim never panics
  claim terminates
  claim result.key == key and result.segments == segments and 0 <= result.covered <= result.whole
  claim result.whole == time_where(segments, _ => true)
  claim result.covered == time_where(segments, at => hold(cover.segments, at))

  var whole = i128(0), covered = i128(0)
  for done, segment in segments {
    invariant 0 <= covered <= whole and (done == segments.size or whole <= segments[done].start)

    proof shared_is_counted(cover.segments, segment)
    whole += segment.length()
    covered += cover.time_in(segment)
  }

  Sum { key, segments, whole, covered }
}

pub spec fn is_sum_of(sum: Sum, lefts: [Stretch], keys: [Size], cover: [Segment]) -> Bool {
  keys.get(sum.key) == sum.key
    and are_segments_of(sum.segments, lefts, keys, sum.key)
    and 0 <= sum.covered <= sum.whole
    and sum.whole == time_of_key(lefts, keys, sum.key, _ => true)
    and sum.covered == time_in_cover(lefts, keys, sum.key, cover)
}

// How much of a key's time the segments of `cover` have.
pub spec fn time_in_cover(lefts: [Stretch], keys: [Size], key: Int, cover: [Segment]) -> Int {
  time_of_key(lefts, keys, key, at => hold(cover, at))
}

pub spec fn are_first_indexes<Label: Key>(firsts: [Size], labels: [Label]) -> Bool {
  firsts.size == labels.size
    and (every index, first in firsts { first <= index and labels[first] == labels[index] })
    and every i in 0..labels.size {
      every j in 0..labels.size { (firsts[i] == firsts[j]) == (labels[i] == labels[j]) }
    }
}

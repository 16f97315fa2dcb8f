// Adds up each key's time, in steps. A key is known by the index of the first item that has it.

import ./stretch { Stretch }
import ./timeline { Piece, Timeline, pieces_of }

// For each label, the index of the first one that's equal to it.
pub fn first_indexes<Label: Key + Copy>(labels: [Label]) -> List<Size> {
  var seen = Map<Label, Size>(), firsts = List<Size>()
  for index, label in labels { firsts.push(seen.get_or_insert(label, index)) }
  firsts
}

// `pieces` is all that the key's items take up. The lengths are i128s because they may not fit in
// an Int, and that's no fault unless the key's row is to be returned.
pub data Sum { key: Size, pieces: List<Piece>, whole: i128, covered: i128 }

// The sums of the keys that have `minimum` covered or more, in order of key. `keys` has each left
// item's key, and `cover` is what the right items take up.
pub fn by_key(lefts: [Stretch], keys: [Size], cover: Timeline, minimum: Int) -> List<Sum> {
  require keys.size == lefts.size, every key in keys { key < keys.size }

  var stretches_of = List.filled(keys.size, List<Stretch>())
  for index, key in keys { stretches_of[key].push(lefts[index]) }

  var found = List<Sum>()
  for key, stretches in stretches_of {
    if keys[key] != key { continue }

    pieces = pieces_of(stretches)
    covered = pieces.sum(piece => cover.time_in(piece))
    if covered >= minimum {
      whole = pieces.sum(piece => piece.length())
      found.push(Sum { key, pieces, whole, covered })
    }
  }

  found
}

// A lemma for showing that two ways of counting agree. Nothing here is compiled.

// A list of just the indexes that are wanted, with none twice, has one for each of them.
pub proof fn one_for_each(indexes: [Int], wanted: [Bool]) {
  require indexes.all_distinct(index => index)
  require every index in indexes { 0 <= index < wanted.size and wanted[index] }
  require every index in 0..wanted.size {
    if wanted[index] { indexes.has(index) }
  }

  claim indexes.size == wanted.count(is_wanted => is_wanted)

  all = wanted_indexes(wanted)
  pigeonhole(indexes, index => index, all)
  pigeonhole(all, index => index, indexes)
}

spec fn wanted_indexes(wanted: [Bool]) -> List<Int> {
  claim result.size == wanted.count(is_wanted => is_wanted) and result.all_distinct(index => index)
  claim every index in result { 0 <= index < wanted.size and wanted[index] }
  claim every index in 0..wanted.size {
    if wanted[index] { result.has(index) }
  }

  is_last_wanted = wanted.last() else return []
  earlier = wanted_indexes(wanted[..wanted.size - 1])
  if is_last_wanted { earlier + [wanted.size - 1] } else { earlier }
}

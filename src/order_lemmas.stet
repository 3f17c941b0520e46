// Proves that sorting a history changes neither which observations count, nor their order.
import ./list_lemmas { filter_by_positions, filter_of_picked, picked }
import ./observations { Observation, in_order, is_newer_at }
import ./versions { counted, is_current_version }

pub proof fn sorting_keeps_filter(history: [Observation], is_kept: fn(Observation) -> Bool) {
  claim identical(in_order(history).filter(is_kept), in_order(history.filter(is_kept)))

  sorting_picks_origins(history)
  filter_by_positions(history, is_kept)
  filter_of_picked(history, origins(history), is_kept)
  filter_same(
    origins(history),
    i => is_kept(history[i]),
    i => 0 <= i < history.size and is_kept(history[i]),
  )
  sorting_a_part(history, i => 0 <= i < history.size and is_kept(history[i]))
}

pub proof fn sorting_keeps_counted(history: [Observation]) {
  claim identical(counted(in_order(history)), in_order(counted(history)))

  sorting_picks_origins(history)
  sorting_a_part(history, i => is_current_version(history, i))
  from = origins(history)
  prove every i in 0..history.size {
    is_current_version(in_order(history), i) == is_current_version(history, from[i])
  } by {
    sorting_keeps_current(history, in_order(history), i)
  }

  filter_by_positions(from, i => is_current_version(history, i))
  filter_same(
    range_list(0, history.size),
    i => is_current_version(in_order(history), i),
    i => is_current_version(history, from[i]),
  )
  prove identical(
    counted(in_order(history)),
    picked(history, from.filter(i => is_current_version(history, i))),
  )
}

// An observation that's newer than all the others is sorted last.
pub proof fn newest_comes_last(history: [Observation]) {
  claim every i, each in history {
    if (every j in 0..history.size { j == i or is_newer_at(history, i, j) }) {
      identical(in_order(history)[history.size - 1], each)
    }
  }

  sorting_picks_origins(history)
  prove every i in 0..history.size { origins(history).has(i) }
  last = origins(history).last() else return
  prove every i in 0..history.size { i == last or is_newer_at(history, last, i) }
}

// An observation is a current version after sorting just if it was one where it came from.
proof fn sorting_keeps_current(history: [Observation], sorted: [Observation], i: Int) {
  require identical(sorted, picked(history, origins(history))), 0 <= i < history.size
  claim is_current_version(sorted, i) == is_current_version(history, origins(history)[i])

  from = origins(history)
  prove every j in 0..history.size {
    is_newer_at(sorted, j, i) == is_newer_at(history, from[j], from[i])
  }

  // Sorting loses nothing, so any newer version is in both lists.
  prove every origin in 0..history.size {
    from.find(origin) is some(j)
      and identical(sorted[j], history[origin])
      and is_newer_at(sorted, j, i) == is_newer_at(history, origin, from[i])
  }
}

// Sorting some of a history is the same as taking those from the sorted whole.
proof fn sorting_a_part(history: [Observation], is_kept: fn(Int) -> Bool) {
  require history.size <= Size.max_items()
  claim identical(
    in_order(picked(history, range_list(0, history.size).filter(is_kept))),
    picked(history, origins(history).filter(is_kept)),
  )

  kept = range_list(0, history.size).filter(is_kept)
  part = picked(history, kept)
  sorting_picks_origins(part)
  moved = origins(part).map(i => kept[i])
  wanted = origins(history).filter(is_kept)
  prove every j in 0..kept.size {
    every i in 0..j { kept[i] < kept[j] }
  }

  prove moved.strictly_sorted((i, j) => is_newer_at(history, j, i))
  filter_keeps_order(history, origins(history), is_kept)
  prove every i in 0..kept.size { origins(part).has(i) }
  prove every i in kept { moved.has(i) }
  prove every i in 0..history.size { origins(history).has(i) }
  prove every i in moved { wanted.has(i) }
  prove every i in wanted { moved.has(i) }
  same_members_sorted(moved, wanted, (i, j) => is_newer_at(history, j, i))
  prove identical(picked(part, origins(part)), picked(history, moved))
}

proof fn sorting_picks_origins(history: [Observation]) {
  claim identical(in_order(history), picked(history, origins(history)))

  moved = picked(history, origins(history))
  keeps_ties_by_indexes(moved, history, origins(history), (a, b) => a.order_key() < b.order_key())
  stable_sorts_agree(in_order(history), moved, history, (a, b) => a.order_key() < b.order_key())
}

// Where each observation of `in_order(history)` came from.
spec fn origins(history: [Observation]) -> [Int] {
  opaque

  claim result.size == history.size and is_permutation(result, range_list(0, history.size))
  claim every origin in result { 0 <= origin < history.size }
  claim is_rising(history, result)

  if history.is_empty() { return [] }
  last = history.size - 1
  earlier = origins(history[..last])
  place = earlier.find_where(i => is_newer_at(history, i, last)) else earlier.size
  earlier[..place] + [last] + earlier[place..]
}

// Whether each of these positions has a newer observation than those before it.
spec fn is_rising(history: [Observation], positions: [Int]) -> Bool {
  every j in 0..positions.size {
    every i in 0..j { is_newer_at(history, positions[j], positions[i]) }
  }
}

proof fn filter_keeps_order(history: [Observation], positions: [Int], is_kept: fn(Int) -> Bool) {
  require is_rising(history, positions)
  claim is_rising(history, positions.filter(is_kept))

  last = positions.last() else return
  earlier = positions[..positions.size - 1]
  filter_keeps_order(history, earlier, is_kept)
  prove every i in earlier.filter(is_kept) { is_newer_at(history, last, i) }
}

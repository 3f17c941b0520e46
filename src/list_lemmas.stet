// Lemmas about filtering any list by way of its positions.

// The items at these positions, in their order.
pub spec fn picked<T: Exact>(items: [T], positions: [Int]) -> [T] {
  require every i in positions { 0 <= i < items.size }

  positions.map(i => items[i])
}

// Filtering a list is the same as picking the positions whose items pass.
pub proof fn filter_by_positions<T: Exact>(items: [T], is_kept: fn(T) -> Bool) {
  claim identical(
    items.filter(is_kept),
    picked(items, range_list(0, items.size).filter(i => is_kept(items[i]))),
  )

  filter_of_picked(items, range_list(0, items.size), is_kept)
}

// Filtering what was picked is the same as filtering the positions first.
pub proof fn filter_of_picked<T: Exact>(items: [T], positions: [Int], is_kept: fn(T) -> Bool) {
  require every i in positions { 0 <= i < items.size }
  claim identical(
    picked(items, positions).filter(is_kept),
    picked(items, positions.filter(i => is_kept(items[i]))),
  )

  last = positions.last() else return
  earlier = positions[..positions.size - 1]
  filter_of_picked(items, earlier, is_kept)
  prove identical(picked(items, positions), picked(items, earlier) + [items[last]])
}

// The longer steps in the proofs of the index's claims.
part of index

import ./list_lemmas { filter_by_positions, picked }
import ./observations { is_newer_at }
import ./order_lemmas { newest_comes_last, sorting_keeps_counted }
import ./raw_values { in_window, is_newest, values_by_time }
import ./versions { is_current_version }

// The last record that counts in a sorted answer has the whole answer's latest value.
proof fn latest_values_agree(answer: [Observation], plain: F64?, fast: F64?) {
  require answer.size <= Size.max_items()
  require is_newest(counted(answer), plain)
  require is_newest(counted(counted(in_order(answer)).last_items(1)), fast)
  claim identical(fast, plain)

  sorting_keeps_counted(answer)
  newest_comes_last(counted(answer))
}

// Sorting an answer doesn't change a window's value.
proof fn windows_agree(
  request: Request,
  reading: Reading,
  answer: [Observation],
  plain: F64?,
  fast: F64?,
) {
  require answer.size <= Size.max_items()
  require is_window_of(reading, request), not request.is_latest_only
  require is_read_from(reading, request.cutoff, answer, plain)
  require is_read_from(reading, request.cutoff, in_order(answer), fast)
  claim identical(fast, plain)

  :rolling(rolling) = reading else return
  inside = in_window(answer, request.cutoff, rolling.window)
  sorting_keeps_filter(
    answer,
    each => request.cutoff.micros() - rolling.window.micros()
      < each.at.micros()
      <= request.cutoff.micros(),
  )
  prove identical(in_window(in_order(answer), request.cutoff, rolling.window), in_order(inside))
  sorting_keeps_counted(inside)
  prove identical(in_order(in_order(counted(inside))), in_order(counted(inside)))
  prove identical(values_by_time(counted(in_order(inside))), values_by_time(counted(inside)))
}

// If `found` is the last position that matches the request, then its observation is the last that
// counts in the request's answer. If nothing matches, nothing counts.
proof fn last_match_counts_last(sorted: [Observation], request: Request, found: Size?) {
  require is_oldest_first(sorted), sorted.size <= Size.max_items()
  require if found is some(last) { matches_request(sorted, request, last) }
  require every i in 0..sorted.size {
    if matches_request(sorted, request, i) { found is some(last) and i <= last }
  }

  claim identical(
    counted(sorted.filter(each => request.includes(each))).last_items(1),
    if found is some(last) { sorted[last..=last] } else { [] },
  )

  answer = sorted.filter(each => request.includes(each))
  kept = range_list(0, sorted.size).filter(i => request.includes(sorted[i]))
  filter_by_positions(sorted, each => request.includes(each))
  prove every j in 0..kept.size {
    every i in 0..j { kept[i] < kept[j] }
  }

  prove every i in 0..kept.size {
    is_current_version(answer, i) == matches_request(sorted, request, kept[i])
  } by {
    current_just_if_matching(sorted, request, kept, i)
  }

  counting = range_list(0, answer.size).filter(i => is_current_version(answer, i))
  prove every j in 0..counting.size {
    every i in 0..j { counting[i] < counting[j] }
  }

  if found is some(last) {
    prove kept.has(last)
    place = kept.find(last) else return
    prove counting.has(place)
    prove counting.last() == place
  } else {
    prove counting.is_empty()
  }
}

// `kept` has the positions of the request's answer in the whole history. An observation is a
// current version in that answer just if it matches the request in the history.
proof fn current_just_if_matching(sorted: [Observation], request: Request, kept: [Int], i: Int) {
  require is_oldest_first(sorted), 0 <= i < kept.size
  require every j in kept { 0 <= j < sorted.size and request.includes(sorted[j]) }
  require every j in 0..sorted.size {
    if request.includes(sorted[j]) { kept.has(j) }
  }

  require every k in 0..kept.size {
    every j in 0..k { kept[j] < kept[k] }
  }

  claim is_current_version(picked(sorted, kept), i) == matches_request(sorted, request, kept[i])
}

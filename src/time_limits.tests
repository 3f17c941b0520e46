test "each limit is the very end of its type" {
  expect Moment.checked_from_micros(first_moment.micros() - 1) is none
  expect Moment.checked_from_micros(last_moment.micros() + 1) is none
  expect Duration.checked_from_micros(longest_duration.micros() + 1) is none
}

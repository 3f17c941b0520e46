import /tests/helpers { hour, hourly, raw_of }
import ./features { Feature }
import ./time_limits { first_moment, longest_duration }

fn latest_price() -> Raw { raw_of(Feature.latest("price", "prices", 0s)) }
fn sum_over(window: Duration) -> Raw { raw_of(Feature.rolling_sum("sales", "orders", window, 0s)) }

test "the latest value is found in any order, and the later of a tie wins" {
  expect read_raw(latest_price(), hour(9), hour(10), _ => hourly([
    (3, 1.0),
    (8, 2.0),
    (8, 3.0),
    (5, 4.0),
  ])) == 3.0
  expect read_raw(latest_price(), hour(9), hour(10), _ => []) is none
}

test "a window includes its end, and not its start" {
  values = hourly([(9, 1.0), (6, 10.0), (7, 100.0), (8, 1000.0)])
  expect read_raw(sum_over(2h), hour(9), hour(10), _ => values) == 1001.0
}

fn oldest(values: [F64]) -> F64? { values.first() }

test "a summary gets its values oldest first" {
  opening = raw_of(Feature.rolling("opening", "prices", 5h, oldest, 0s))
  expect read_raw(opening, hour(9), hour(10), _ => hourly([(8, 1.0), (5, 2.0), (4, 3.0)])) == 2.0
}

test "a window that's longer than all of time includes the first Moment" {
  expect read_raw(sum_over(longest_duration), hour(-1), hour(10), _ => [
    Observation { at: first_moment, value: 2.0 },
  ]) == 2.0
}

test "a value from just after the cutoff is refused" {
  at = hour(9) + 1us
  raw = each(latest_price(), sum_over(2h))
  expect read_raw(
    raw,
    hour(9),
    hour(10),
    _ => hourly([(8, 1.0)]) + [Observation { at, value: 2.0 }],
  ) fails FutureValue { source: raw.source, cutoff: hour(9), at }
}

data StoreIsDown {}

test "a lookup's own failure reaches the caller" {
  expect read_raw(latest_price(), hour(9), hour(10), _ => fail StoreIsDown {}) fails StoreIsDown {}
}

import /tests/helpers { hour, hourly, raw_of }
import ./features { Feature }
import ./time_limits { first_moment, longest_duration }

fn price() -> Raw { raw_of(Feature.latest("price", "prices", 0s)) }
fn sales(window: Duration) -> Raw { raw_of(Feature.rolling_sum("sales", "orders", window, 0s)) }

test "a request says just what the feature needs" {
  expect request_for(price(), hour(9), hour(10)) == Request {
    source: "prices",
    cutoff: hour(9),
    after: none,
    is_latest_only: true,
    known_by: hour(10),
  }

  expect request_for(sales(2h), hour(9), hour(10)) == Request {
    source: "orders",
    cutoff: hour(9),
    after: hour(7),
    is_latest_only: false,
    known_by: hour(10),
  }
}

test "the latest value is found in any order, and the later of a tie wins" {
  expect read_raw(price(), hour(9), hour(10), _ => hourly([(3, 1.0), (8, 2.0), (8, 3.0), (5, 4.0)]))
    == 3.0
  expect read_raw(price(), hour(9), hour(10), _ => []) is none
}

test "a window includes its end, and not its start" {
  values = hourly([(9, 1.0), (6, 10.0), (7, 100.0), (8, 1000.0)])
  expect read_raw(sales(2h), hour(9), hour(10), _ => values) == 1001.0
}

fn oldest(values: [F64]) -> F64? { values.first() }

test "a summary gets its values oldest first" {
  opening = raw_of(Feature.rolling("opening", "prices", 5h, oldest, 0s))
  expect read_raw(opening, hour(9), hour(10), _ => hourly([(8, 1.0), (5, 2.0), (4, 3.0)])) == 2.0
}

test "a window that's longer than all of time includes the first Moment" {
  expect read_raw(sales(longest_duration), hour(-1), hour(10), _ => [
    Observation { at: first_moment, value: 2.0 },
  ]) == 2.0
}

test "a value from just after the cutoff is refused" {
  at = hour(9) + 1us
  raw = each(price(), sales(2h))
  expect read_raw(
    raw,
    hour(9),
    hour(10),
    _ => hourly([(8, 1.0)]) + [Observation { at, value: 2.0 }],
  ) fails FutureValue { source: raw.source, cutoff: hour(9), at }
}

data StoreIsDown {}

test "a lookup's own failure reaches the caller" {
  expect read_raw(price(), hour(9), hour(10), _ => fail StoreIsDown {}) fails StoreIsDown {}
}

test "a request includes what's in its window, if it had arrived by the known-by time" {
  request = request_for(sales(2h), hour(9), hour(10))
  inside = Observation { at: each(hour(7) + 1us, hour(9)), value: 1.0 }
  expect request.includes(inside)
  expect request.includes(Observation { ..inside, arrived_at: each(hour(-5), hour(10)) })
  expect not request.includes(Observation { ..inside, arrived_at: hour(10) + 1us })
  outside = Observation { at: each(hour(7), hour(9) + 1us), value: 1.0, arrived_at: hour(8) }
  expect not request.includes(outside)
}

import /tests/helpers { hour, price, raw_of }
import ./features { Feature }

fn two_hours_of_sales() -> Raw { raw_of(Feature.rolling_sum("sales", "orders", 2h, 0s)) }

test "a request says just what the feature needs" {
  expect request_for(raw_of(price()), hour(9), hour(10)) == Request {
    source: "prices",
    cutoff: hour(9),
    after: none,
    is_latest_only: true,
    known_by: hour(10),
  }

  expect request_for(two_hours_of_sales(), hour(9), hour(10)) == Request {
    source: "orders",
    cutoff: hour(9),
    after: hour(7),
    is_latest_only: false,
    known_by: hour(10),
  }
}

test "a request includes what's in its window, if it had arrived by the known-by time" {
  request = request_for(two_hours_of_sales(), hour(9), hour(10))
  inside = Observation { at: each(hour(7) + 1us, hour(9)), value: 1.0 }
  expect request.includes(inside)
  expect request.includes(Observation { ..inside, arrived_at: each(hour(-5), hour(10)) })
  expect not request.includes(Observation { ..inside, arrived_at: hour(10) + 1us })
  outside = Observation { at: each(hour(7), hour(9) + 1us), value: 1.0, arrived_at: hour(8) }
  expect not request.includes(outside)
}

test "a request that's built without a known-by time accepts every arrival" {
  request = Request { source: "orders", cutoff: hour(9), after: none, is_latest_only: true }
  expect request.includes(Observation { at: hour(9), value: 1.0, arrived_at: hour(100_000_000) })
}

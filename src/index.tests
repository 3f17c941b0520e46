import /tests/helpers { hour }

fn latest_by(cutoff: Moment) -> Request {
  Request { source: "prices", cutoff, after: none, is_latest_only: true, known_by: hour(10) }
}

test "a search for the latest value returns just the newest record that's left" {
  kept = [
    Observation { at: hour(2), value: 2.0, id: 1 },
    Observation.withdrawal(hour(2), 2, hour(2)),
  ]
  timeline = Timeline.new(
    [Observation { at: hour(1), value: 1.0 }] + kept + [
      Observation { at: hour(3), value: 3.0, id: 1 },
      Observation.withdrawal(hour(3), 1, hour(3)),
      Observation { at: hour(4), value: 4.0, arrived_at: hour(11) },
      Observation { at: hour(10), value: 5.0 },
    ]
  )

  expect timeline.search(latest_by(hour(9))) == [kept[0]]
  expect timeline.search(latest_by(hour(0))).is_empty()
}

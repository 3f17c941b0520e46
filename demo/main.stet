// Builds a small training set for a shop, and shows how the last row's cutoffs were reached.
import cutoffs { Feature, Observation, Plan }
import time

fn january(day: Int, hour: Int) -> Moment {
  time.Date { year: 2027, month: 1, day: 1 }.start_of_day() + (day - 1) * 24h + hour * 1h
}

fn stored_history() -> Map<Text, List<Observation>> {
  var history = Map<Text, List<Observation>>()
  history["orders"] = [
    Observation { at: january(1, 10), value: 200.0 },
    Observation { at: january(2, 10), value: 400.0 },
    Observation { at: january(3, 10), value: 500.0 },
  ]

  history["refunds"] = [
    Observation { at: january(1, 14), value: 10.0 },
    Observation { at: january(2, 14), value: 40.0 },
    Observation { at: january(3, 14), value: 25.0 },
    // This is before the last label time, but wasn't known by then.
    Observation { at: january(3, 20), value: 475.0 },
  ]

  history
}

fn main() {
  plan = Plan.new([
    Feature.rolling_sum("refunds", source: "refunds", window: 24h, delay: 6h),
    Feature.rolling_sum("sales", source: "orders", window: 24h, delay: 1h),
    Feature.ratio("refund_rate", "refunds", "sales", delay: 2h),
    Feature.lagged("rate_yesterday", "refund_rate", delay: 24h),
    Feature.ratio("rate_growth", "refund_rate", "rate_yesterday", delay: 0s),
  ])

  history = stored_history()
  table = plan.compute([january(2, 0), january(3, 0), january(4, 0)], request => {
    (history.get(request.source) else []).filter(observation => request.includes(observation))
  })

  Console.print("label_time,{table.columns.join(",")}")
  for row in table.rows {
    cells = row.values.map(value => value.map(number => "{number}") else "")
    Console.print("{row.label_time},{cells.join(",")}")
  }

  Console.print("")
  traces = plan.explain("rate_growth", january(4, 0)) else panic("rate_growth is derived")
  for trace in traces { Console.print("{trace}") }
}

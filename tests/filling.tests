// Checks that the columns which are named have their gaps filled, and that nothing else changes.
import cutoffs { Feature, FillError, FutureValue, Observation, Plan, Request, Table }
import ./helpers { QuietSpy, Spy, history_of, hour, hourly, plain_lookup, plan_of, shop, table_of }

// There are no sales before hour 1 or after hour 3, so the rate is missing there.
fn lookup(request: Request) -> List<Observation> {
  orders = hourly([(1, 80.0), (2, 80.0), (3, 80.0)])
  plain_lookup(shop(orders, refunds: hourly([(1, 20.0), (2, 70.0)])), request)
}

fn rate_plan(others: [Feature] = []) -> Plan {
  definitions: List<Feature> = [
    Feature.rolling_sum("refunds", source: "refunds", window: 1h, delay: 0s),
    Feature.rolling_sum("sales", source: "orders", window: 1h, delay: 0s),
    Feature.ratio("rate", "refunds", "sales", delay: 0s),
  ]

  Plan.new(definitions + others)
}

fn filled(hours: [Int], fill: [Text] = ["rate"], others: [Feature] = []) -> Table {
  rate_plan(others).compute_filled(hours.map(hour), fill, lookup)
}

test "gaps are filled, and only when that's asked for" {
  expect filled([1, 2, 3, 4, 5]).column("rate") == [0.25, 0.875, 0.0, 0.375, 0.375]
  unfilled = rate_plan().compute([1, 2, 3, 4, 5].map(hour), lookup)
  expect unfilled.column("rate") == [0.25, 0.875, 0.0, none, none]
}

fn watched_lookup(request: Request) -> List<Observation> {
  Spy.saw(request.source, request.cutoff, request.known_by)
  lookup(request)
}

test "the lookup gets the same requests either way" with Spy = QuietSpy {} {
  labels = [1, 2, 3, 4, 5].map(hour)
  _ = rate_plan().compute(labels, watched_lookup)
  _ = rate_plan().compute_filled(labels, ["rate"], watched_lookup)
  requests = Spy.saw.calls.map(call => (call.args.source, call.args.cutoff, call.args.known_by))
  expect requests.size == 20 and requests[..10] == requests[10..]
}

test "rows keep their order, and a repeated label time counts twice" {
  table = filled([4, 2, 1, 2, 3])
  expect table.rows.map(row => row.label_time) == [4, 2, 1, 2, 3].map(hour)
  expect table.column("rate") == [0.5, 0.875, 0.25, 0.875, 0.0]
}

test "with nothing to average, a value stays missing" {
  expect filled([4, 5]).column("rate") == [none, none]
  expect filled([]).columns == ["rate"] and filled([]).rows.is_empty()
}

test "a gap is never filled from a later row" {
  expect filled([0, 1, 2]).column("rate") == [none, 0.25, 0.875]
  expect filled([2, 1, 0]).column("rate") == [0.875, 0.25, none]
}

test "a feature that uses a filled one still sees the gap" {
  table = filled([1, 2, 4], others: [Feature.lagged("copy", "rate", 0s)])
  expect table.column("rate") == [0.25, 0.875, 0.5625]
  expect table.column("copy") == [0.25, 0.875, none]
}

test "each column has its own average" {
  table = filled([2, 3, 5], ["before", "rate"], [Feature.lagged("before", "rate", 1h)])
  expect table.columns == ["rate", "before"]
  expect table.column("rate") == [0.875, 0.0, 0.4375]
  expect table.column("before") == [0.25, 0.875, 0.5625]
}

test "amounts that should cancel give an enormous ratio, which filling spreads" {
  history = shop(orders: hourly([(1, 10.10), (1, 20.20), (1, -30.30), (2, 80.0)]), refunds: hourly([
    (1, 5.0),
    (2, 20.0),
  ]))

  expect table_of(rate_plan(), history, [1, 2, 3].map(hour), fill: ["rate"]).column("rate")
    == [-2_814_749_767_106_560.0, 0.25, -1_407_374_883_553_280.0]
}

test "whole cents cancel, and a row that's computed alone isn't filled" {
  history = shop(
    orders: hourly([(1, 1010.0), (1, 2020.0), (1, -3030.0), (2, 8000.0)]),
    refunds: hourly([(1, 500.0), (2, 2000.0)]),
  )

  expect table_of(rate_plan(), history, [1, 2, 3].map(hour), fill: ["rate"]).column("rate")
    == [none, 0.25, 0.25]
  expect table_of(rate_plan(), history, [hour(3)], fill: ["rate"]).column("rate") == [none]
}

fn filled_prices(history: [Observation], hours: [Int]) -> List<F64?> {
  plan = plan_of([Feature.latest("price", "prices", 0s)])
  table = table_of(plan, history_of("prices", history), hours.map(hour), fill: ["price_column"])
  table.rows.map(row => row.values[0])
}

// A price of 10, which is corrected at hour 2 and withdrawn at hour 3.
fn withdrawn_price(correction: F64) -> List<Observation> {
  [
    Observation { at: hour(1), value: 10.0, id: 1, arrived_at: hour(1) },
    Observation { at: hour(1), value: correction, id: 1, arrived_at: hour(2) },
    Observation.withdrawal(hour(1), 1, arrived_at: hour(3)),
  ]
}

test "a withdrawn price is filled from the rows that had it" {
  expect filled_prices(withdrawn_price(20.0), [1, 2, 3]) == [10.0, 20.0, 15.0]

  infinity = F64.infinity()
  expect filled_prices(withdrawn_price(infinity), [1, 2, 3]) == [10.0, infinity, infinity]

  prices = filled_prices(withdrawn_price(0.0 / 0.0), [1, 2, 3])
  expect prices[0] == 10.0 and prices[1..].all(price => price is some(value) and value.is_nan())
}

test "a record that arrives later doesn't change a filled row" {
  restored = Observation { at: hour(1), value: 900.0, id: 1, arrived_at: hour(4) }
  history = withdrawn_price(20.0) + [restored]
  expect filled_prices(history, [4, 1, 2, 3]) == [900.0, 10.0, 20.0, 15.0]
}

type Hour = Int where 0 <= it <= 7

// A column that has any floats at all, so that a sum's order would show in its last digits.
fn filled_bits(values: [F64?; 8], hours: [Hour]) -> List<u64?> {
  plan = plan_of([Feature.latest("value", "values", 0s)])
  table = plan.compute_filled(hours.map(hour), ["value_column"], request => {
    value = values[(request.cutoff - hour(0)) / 1h] else return []
    [Observation { at: request.cutoff, value }]
  })

  table.rows.map(row => row.values[0].map(value => value.bits()))
}

test "the order of the label times doesn't change a bit of any row" (
  values: [F64?; 8],
  hours: List<Hour>,
) {
  sorted = hours.sorted()
  in_order = filled_bits(values, sorted)
  expect filled_bits(values, hours) == hours.map(n => in_order[sorted.partition_point(m => m < n)])
}

test "a name that isn't a column is refused before any lookup" with Spy = QuietSpy {} {
  labels = List.filled_by(each(0, 5), hour)
  plan = rate_plan()
  expect plan.compute_filled(labels, ["sales"], watched_lookup) fails :raw_feature("sales")
  expect plan.compute_filled(labels, ["rate", "rat"], watched_lookup) fails :unknown_name("rat")
  expect plan.compute_filled(labels, ["rat", "sales"], watched_lookup) fails :unknown_name("rat")
  expect Spy.saw.calls.is_empty()
}

test "a refusal says which name is wrong, and why" {
  expect "{FillError.raw_feature("sales")}"
    == "can't fill sales, which is a raw feature and has no column"
  expect "{FillError.unknown_name("rat")}" == "can't fill rat, which isn't defined"
}

test "naming a column twice fills it once, and naming none fills nothing" {
  hours = [1, 2, 3, 4, 5]
  expect filled(hours, ["rate", "rate"]) == filled(hours)
  expect filled(hours, []) == rate_plan().compute(hours.map(hour), lookup)
}

test "a value from the future still fails the call" {
  future = Observation { at: hour(2), value: 1.0 }
  expect rate_plan().compute_filled([hour(1)], ["rate"], _ => [future]) fails FutureValue { .. }
}

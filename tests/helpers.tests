import cutoffs { Feature, HistoryIndex, Observation, Plan, Raw, Request, Table }

pub type History = Map<Text, List<Observation>>

pub fn hour(n: Int) -> Moment { Moment.epoch() + n * 1h }

// A lookup whose one value is its cutoff, in hours, so that a feature's value shows its cutoff.
pub fn clock(request: Request) -> List<Observation> {
  [Observation { at: request.cutoff, value: (request.cutoff - hour(0)).float_seconds() / 3600.0 }]
}

// A version of a record, whose time and arrival are in hours.
pub fn version(id: Int, at: Int, value: F64, arrival: Int) -> Observation {
  Observation { at: hour(at), value, arrived_at: hour(arrival), id }
}

// A history with just one source.
pub fn history_of(source: Str, observations: [Observation]) -> History {
  Map.of_pairs([(copy source, copy observations)])
}

// Observations with no ID or arrival time, from pairs of an hour and a value.
pub fn hourly(values: [(Int, F64)]) -> List<Observation> {
  values.map(((n, value)) => Observation { at: hour(n), value })
}

pub fn shop(take orders: List<Observation>, take refunds: List<Observation>) -> History {
  Map.of_pairs([(copy "orders", orders), (copy "refunds", refunds)])
}

// The README's plain lookup.
pub fn plain_lookup(history: History, request: Request) -> List<Observation> {
  (history.get(request.source) else []).filter(observation => request.includes(observation))
}

// The table that the plain and the fast lookup both have to give.
pub fn table_of(plan: Plan, history: History, label_times: [Moment], fill: [Text] = []) -> Table {
  plain = computed(plan, label_times, fill, request => plain_lookup(history, request))
  index = HistoryIndex.new(history)
  fast = computed(plan, label_times, fill, request => index.search(request))

  // This compares texts, since NaN isn't equal to itself.
  expect fast.columns == plain.columns and "{fast.rows}" == "{plain.rows}"
  plain
}

fn computed(
  plan: Plan,
  label_times: [Moment],
  fill: [Text],
  lookup: readonly fn(Request) -> List<Observation>,
) -> Table {
  if fill.is_empty() { return plan.compute(label_times, lookup) }
  plan.compute_filled(label_times, fill, lookup)
}

// The definitions of the README's first example.
pub fn refund_rate() -> List<Feature> {
  [
    Feature.rolling_sum("refunds", source: "refunds", window: 24h, delay: 6h),
    Feature.rolling_sum("sales", source: "orders", window: 24h, delay: 1h),
    Feature.ratio("refund_rate", "refunds", "sales", delay: 2h),
  ]
}

pub fn sales() -> Feature {
  Feature.rolling_sum("sales", "orders", window: 24h, delay: 1h)
}

pub fn price() -> Feature { Feature.latest("price", "prices", 0s) }

pub fn raw_of(feature: Feature) -> Raw {
  :raw(raw) = feature.rule else panic("the feature is raw")
  raw
}

// A plan with a column for each raw feature, in order. The column of "price" is "price_column".
pub fn plan_of(raws: [Feature]) -> Plan {
  Plan.new(raws + raws.map(raw => Feature.lagged("{raw.name}_column", raw.name, 0s)))
}

// The values at these hours, by both lookups, of raw features that share one source.
pub fn rows_of(raws: [Feature], stored: [Observation], hours: [Int]) -> List<List<F64?>> {
  history = history_of(raw_of(raws[0]).source, stored)
  table_of(plan_of(raws), history, hours.map(hour)).rows.map(row => row.values)
}

pub fn column_of(raw: Feature, stored: [Observation], hours: [Int]) -> List<F64?> {
  rows_of([raw], stored, hours).map(row => row[0])
}

pub fn sales_at_twenty(history: [Observation]) -> F64? { column_of(sales(), history, [20])[0] }

// The latest order and a day's sum of orders.
pub fn last_and_sum(orders: [Observation], hours: [Int]) -> List<List<F64?>> {
  sum = Feature.rolling_sum("sum", "orders", 24h, 0s)
  rows_of([Feature.latest("last", "orders", 0s), sum], orders, hours)
}

// The values of raw features, if the lookup gives this very answer whatever it's asked for.
pub fn row_given(answer: [Observation], raws: [Feature], label_time: Moment) -> List<F64?> {
  plan_of(raws).compute([label_time], _ => answer).rows[0].values
}

// The values as the digits of one number, so that their order shows. It's missing if there's none.
pub fn digits(values: [F64]) -> F64? {
  var number = try values.first()
  for value in values[1..] { number = 10.0 * number + value }
  number
}

// A lookup can't keep a list of its requests, but a test can see a port's calls.
pub port Spy {
  saw(source: Str, cutoff: Moment, known_by: Moment) readonly
}

pub data QuietSpy {}

pub QuietSpy is Spy {
  fn saw(self, _source: Str, _cutoff: Moment, _known_by: Moment) {}
}

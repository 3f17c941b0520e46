import cutoffs { Feature, Observation, Request }

pub fn hour(n: Int) -> Moment { Moment.epoch() + n * 1h }

// A lookup whose one value is its cutoff, in hours, so that a feature's value shows its cutoff.
pub fn clock(request: Request) -> List<Observation> {
  [Observation { at: request.cutoff, value: (request.cutoff - hour(0)).float_seconds() / 3600.0 }]
}

// A history with just one source.
pub fn history_of(source: Str, observations: [Observation]) -> Map<Text, List<Observation>> {
  Map.of_pairs([(copy source, copy observations)])
}

// The README's example.
pub fn refund_rate() -> List<Feature> {
  [
    Feature.rolling_sum("refunds", source: "refunds", window: 24h, delay: 6h),
    Feature.rolling_sum("sales", source: "orders", window: 24h, delay: 1h),
    Feature.ratio("refund_rate", "refunds", "sales", delay: 2h),
  ]
}

// The values as the digits of one number, so that their order shows. It's missing if there's none.
pub fn digits(values: [F64]) -> F64? {
  var number = try values.first()
  for value in values[1..] { number = 10.0 * number + value }
  number
}

// A lookup can't keep a list of its requests, but a test can see a port's calls.
pub port Spy {
  saw(source: Str, cutoff: Moment, known_by: Moment) readonly
}

pub data QuietSpy {}

pub QuietSpy is Spy {
  fn saw(self, _source: Str, _cutoff: Moment, _known_by: Moment) {}
}

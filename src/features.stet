// The definitions that a caller writes.
//
// Formulas and summaries are stored functions, which can't use ports. So they can't fetch anything
// behind the back of a cutoff.
import math

// `delay` is how long the feature takes to become available, on top of the delays of its inputs.
pub data Feature { name: Text, delay: Duration, rule: Rule }

pub type Rule = raw(Raw) | derived(Derived)

// `source` is what the caller's lookup is asked for. Several features can share one.
pub data Raw { source: Text, reading: Reading }

// How a source's history becomes one value.
pub type Reading = latest | rolling(Rolling)

// `summarize` gets the values in the window, oldest first.
pub data Rolling { window: Duration, summarize: fn([F64]) -> F64? }

// `formula` gets the value of each input, in order. A value that's missing is none.
pub data Derived { inputs: List<Text>, formula: fn([F64?]) -> F64? }

// The newest value of a source at the cutoff. It's missing if there's none by then.
pub fn Feature.latest(name: Str, source: Str, delay: Duration) -> Feature {
  claim result.name == name and result.delay == delay
  claim result.rule is :raw(raw) and raw.source == source and raw.reading is :latest

  Feature { name, delay, rule: :raw(Raw { source, reading: :latest }) }
}

// A summary of a source's values in the window that ends at the cutoff. The window includes its
// end, and not its start.
pub fn Feature.rolling(
  name: Str,
  source: Str,
  window: Duration,
  take summarize: fn([F64]) -> F64?,
  delay: Duration,
) -> Feature {
  claim result.name == name and result.delay == delay
  claim result.rule is :raw(raw)
    and raw.source == source
    and identical(raw.reading, :rolling(Rolling { window, summarize }))

  reading = Reading.rolling(Rolling { window, summarize })
  Feature { name, delay, rule: :raw(Raw { source, reading }) }
}

// The sum of a source's values in the window that ends at the cutoff. It's 0 if there are none.
pub fn Feature.rolling_sum(name: Str, source: Str, window: Duration, delay: Duration) -> Feature {
  claim result.name == name and result.delay == delay
  claim result.rule is :raw(raw)
    and raw.source == source
    and raw.reading is :rolling(rolling)
    and rolling.window == window
    and every values: List<F64> {
      identical(rolling.summarize(values), some(math.exact_sum(values)))
    }

  Feature.rolling(name, source, window, total, delay)
}

// A feature that a formula computes from other features.
pub fn Feature.derived(
  name: Str,
  take inputs: List<Text>,
  take formula: fn([F64?]) -> F64?,
  delay: Duration,
) -> Feature {
  claim result.name == name and result.delay == delay
  claim result.rule is :derived(derived)
    and derived.inputs == inputs
    and identical(derived.formula, formula)

  Feature { name, delay, rule: :derived(Derived { inputs, formula }) }
}

// One feature divided by another. It's missing if either is, or if the denominator is 0.
pub fn Feature.ratio(name: Str, numerator: Str, denominator: Str, delay: Duration) -> Feature {
  claim result.name == name and result.delay == delay
  claim result.rule is :derived(derived)
    and derived.inputs == [numerator, denominator]
    and every sides: [F64?; 2] { is_quotient(sides[0], sides[1], derived.formula(sides)) }

  Feature.derived(name, [numerator, denominator], quotient, delay)
}

spec fn is_quotient(numerator: F64?, denominator: F64?, value: F64?) -> Bool {
  if numerator is some(top) and denominator is some(bottom) and bottom != 0.0 {
    identical(value, some(top / bottom))
  } else {
    value is none
  }
}

// Another feature's value, as it was `delay` earlier. With a delay of 0s, this makes a column of a
// raw feature.
pub fn Feature.lagged(name: Str, input: Str, delay: Duration) -> Feature {
  claim result.name == name and result.delay == delay
  claim result.rule is :derived(derived)
    and derived.inputs == [input]
    and every value: F64? { identical(derived.formula([value]), value) }

  Feature.derived(name, [input], unchanged, delay)
}

// The names of the features that this one is computed from. A raw feature has none.
pub fn Feature.inputs(self) -> [Text] {
  claim if @rule is :derived(derived) { result == derived.inputs } else { result.is_empty() }

  match @rule {
    :raw(_) => []
    :derived(derived) => derived.inputs
  }
}

fn total(values: [F64]) -> F64? { math.exact_sum(values) }

fn quotient(values: [F64?]) -> F64? {
  [numerator, denominator] = values else panic("a ratio has two inputs")
  divisor = try denominator
  if divisor == 0.0 { none } else { (try numerator) / divisor }
}

fn unchanged(values: [F64?]) -> F64? {
  [value] = values else panic("a lagged feature has one input")
  value
}

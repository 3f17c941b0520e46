// Computes derived features as they were known at each label time. Each raw value is fetched up to
// a cutoff, which is the label time minus the delays along the chain of features that led to it.

pub module

must be proved

part src/filling

import ./src/answers
import ./src/catalog { Catalog, catalog_has_no_cycle, has_fault }
import ./src/chains { has_no_cycle, leads_to, leads_to_raw, total_delay }
import ./src/features
import ./src/index
import ./src/lookups { call_lookup, read_raw }
import ./src/observations
import ./src/raw_values { has_lookup_gone_wrong }
import ./src/report { is_true_to, reports_every_chain }
import ./src/requests
import ./src/schedule {
  Schedule, derived_positions, is_inputs_first, is_reached_by, schedule_has_chain,
}
import ./src/values { are_right_values, is_right_row, is_right_value, values_at }

pub type Feature = features.Feature
pub type Rule = features.Rule
pub type Raw = features.Raw
pub type Reading = features.Reading
pub type Rolling = features.Rolling
pub type Derived = features.Derived

pub type Request = requests.Request
pub type Observation = observations.Observation
pub type HistoryIndex = index.HistoryIndex

pub type Trace = report.Trace
pub type Link = report.Link

pub type DefinitionError = catalog.DefinitionError
pub type UnknownInput = catalog.UnknownInput
pub type FutureValue = answers.FutureValue
pub type LateArrival = answers.LateArrival
pub type CutoffOutOfRange = schedule.CutoffOutOfRange

// Checked definitions, ready to be computed at any label times. It has its own copy of them.
pub type Plan {
  schedule: Schedule,
  // The numbers of the schedule's steps, with inputs before the steps that use them.
  order: List<Size>,
}
  claim is_inputs_first(@schedule, @order)

// `columns` names the derived features, in the order of their definitions.
pub type Table { pub readonly columns: List<Text>, pub readonly rows: List<Row> }
  claim every row in @rows { row.values.size == @columns.size }

Table is Equal

// There's a value for each column, which is none if it's missing.
pub data Row { label_time: Moment, values: List<F64?> }

// Checks the definitions, which may be in any order.
pub fn Plan.new(definitions: [Feature]) -> Plan fails DefinitionError {
  claim if succeeds { identical(result.definitions(), definitions) }
  claim if succeeds { has_no_cycle(definitions) }
  claim if fails error { has_fault(definitions, error) }

  walked = Schedule.new(Catalog.new(definitions))
  proof catalog_has_no_cycle(walked.catalog)
  order = walked.inputs_first()
  Plan { schedule: walked, order }
}

pub fn Plan.definitions(self) -> [Feature] {
  claim identical(result, @schedule.catalog.features[..])

  @schedule.catalog.features
}

// Computes every derived feature at every label time, with the rows in the order of `label_times`.
//
// `lookup` returns the observations that a request includes, in any order. Older ones are ignored,
// but one that's from after the cutoff or arrived after the known-by time fails the whole call, as
// does a failure of the lookup's own.
pub fn Plan.compute<E>(
  self,
  label_times: [Moment],
  lookup: readonly fn(Request) -> List<Observation> fails E,
) -> Table fails E | FutureValue | LateArrival | CutoffOutOfRange {
  claim before call_lookup(request, _) {
    any label_time in label_times { @has_chain_for(request, label_time) }
  }

  claim if succeeds {
    result.columns[..] == derived_positions(@definitions()).map(at => @definitions()[at].name)
  }

  claim if succeeds { result.rows.map(row => row.label_time) == label_times }
  claim if succeeds {
    every row in result.rows { is_right_row(@schedule, row.label_time, row.values) }
  }

  // No chain's lookup is left out.
  claim if succeeds {
    every label_time in label_times { @has_asked_for_all(label_time) }
  }

  // There's a table unless the lookup is at fault or a cutoff is out of range, and never if so.
  claim fails
    == (has_lookup_gone_wrong() or any label_time in label_times { @is_too_early(label_time) })

  columns = @schedule.columns.map(position => @definitions()[position].name)
  var rows = List<Row>()
  for label_time in label_times { rows.push(@compute_row(label_time, lookup)) }

  Table { columns, rows }
}

// Computes the same table as `compute`, and then fills the gaps in the columns that `fill` names.
//
// A gap gets the mean of its column's real values in the rows at or before its own label time, and
// stays missing if there are none. Later rows are left out, since they know the gap's future.
pub fn Plan.compute_filled<E>(
  self,
  label_times: [Moment],
  fill: [Text],
  lookup: readonly fn(Request) -> List<Observation> fails E,
) -> Table fails E | FillError | FutureValue | LateArrival | CutoffOutOfRange {
  // The lookups and the unfilled table are those of one call of `compute`.
  claim Plan.compute.calls.size <= 1
  claim before Plan.compute(plan, times, _) {
    identical(plan, self) and times == label_times and every name in fill { @has_column(name) }
  }

  claim before call_lookup(request, _) {
    any label_time in label_times { @has_chain_for(request, label_time) }
  }

  claim if succeeds {
    any Plan.compute(_, _, _) returned plain { is_filled(plain, fill, result) }
  }

  claim fails == (Plan.compute failed _ or any name in fill { not @has_column(name) })

  @check_columns(fill)
  @compute(label_times, lookup).filled(fill)
}

// Reports how each cutoff behind a derived feature's value is reached, without fetching anything.
// It returns none if there's no such derived feature.
//
// If several chains reach a raw feature with the same total delay, they share one lookup, and its
// trace shows the first of them.
pub fn Plan.explain(self, name: Str, label_time: Moment) -> List<Trace>? fails CutoffOutOfRange {
  claim if succeeds and result is some(traces) {
    every trace in traces { is_true_to(@definitions(), name, label_time, trace) }
  }

  claim if succeeds and result is some(traces) {
    reports_every_chain(@definitions(), name, label_time, traces)
  }

  claim (succeeds and result is none) == not @has_column(name)

  // It only fails at a label time that `compute` would fail at too.
  claim if fails { @is_too_early(label_time) }

  column = try @schedule.columns.find_where(position => @definitions()[position].name == name)
  report.traces(@schedule, column, label_time)
}

// Returns a derived feature's value in each row, or none if there's no such column.
pub fn Table.column(self, name: Str) -> List<F64?>? {
  claim (result is none) == not @columns.any(each => each == name)
  claim if result is some(values) {
    any column, each in @columns {
      each == name and identical(values[..], @rows.map(row => row.values[column]))
    }
  }

  column = try @columns.find_where(each => each == name)
  @rows.map(row => row.values[column])
}

fn Plan.compute_row<E>(
  self,
  label_time: Moment,
  lookup: readonly fn(Request) -> List<Observation> fails E,
) -> Row fails E | FutureValue | LateArrival | CutoffOutOfRange {
  claim before call_lookup(request, _) { @has_chain_for(request, label_time) }

  // Nothing is asked for that wouldn't have been available yet at this row's label time.
  claim before call_lookup(request, _) {
    any feature in @definitions() {
      feature.rule is :raw(raw)
        and raw.source == request.source
        and request.cutoff.micros() + feature.delay.micros() <= label_time.micros()
        and request.cutoff <= label_time
    }
  }

  // Nor is anything that arrived after it.
  claim before call_lookup(request, _) { request.known_by <= label_time }

  claim if succeeds {
    result.label_time == label_time and result.values.size == @schedule.columns.size
  }

  claim if succeeds { is_right_row(@schedule, label_time, result.values) }
  claim if succeeds { @has_asked_for_all(label_time) }
  claim fails == (has_lookup_gone_wrong() or @is_too_early(label_time))

  var values = List<F64?>.filled(@schedule.steps.size, none)
  for place, step in @order {
    invariant every done in @order[..place] {
      is_right_value(@schedule, label_time, values, done, values[done])
    }

    spec before = values
    values[step] = @compute_step(step, label_time, values, lookup)
    prove every done in @order[..=place] {
      identical(
        values_at(values, @schedule.inputs[done]),
        values_at(before, @schedule.inputs[done]),
      )
    } by {
      prove not @schedule.inputs[done].has(step)
    }
  }

  prove are_right_values(@schedule, label_time, values)
  prove every chain: List<Size> {
    if leads_to_raw(@definitions(), chain) { @has_asked_for(chain, label_time) }
  } by {
    schedule_has_chain(@schedule, chain)
  }

  Row { label_time, values: values[..@schedule.columns.size] }
}

// `values` has the values of the steps that come earlier in the order.
fn Plan.compute_step<E>(
  self,
  step: Size,
  label_time: Moment,
  values: [F64?],
  lookup: readonly fn(Request) -> List<Observation> fails E,
) -> F64? fails E | FutureValue | LateArrival | CutoffOutOfRange {
  claim before call_lookup(request, _) {
    step < @schedule.chains.size
      and is_request_of(@definitions(), @schedule.chains[step], label_time, request)
  }

  claim if succeeds { is_right_value(@schedule, label_time, values, step, result) }
  claim fails == (has_lookup_gone_wrong() or @schedule.is_too_early(step, label_time))

  feature = @schedule.feature_of(step)
  match feature.rule {
    :raw(raw) => {
      cutoff = @schedule.cutoff(step, label_time)
      read_raw(raw, cutoff, cutoff + feature.delay, lookup)
    }
    :derived(derived) => derived.formula(@schedule.inputs[step].map(input => values[input]))
  }
}

spec fn Plan.has_column(self, name: Str) -> Bool {
  any feature in @definitions() { feature.name == name and feature.rule is :derived(_) }
}

spec fn Plan.is_too_early(self, label_time: Moment) -> Bool {
  any step in 0..@schedule.steps.size { @schedule.is_too_early(step, label_time) }
}

spec fn Plan.has_asked_for_all(self, label_time: Moment) -> Bool {
  every chain: List<Size> {
    if leads_to_raw(@definitions(), chain) { @has_asked_for(chain, label_time) }
  }
}

spec fn Plan.has_asked_for(self, chain: [Size], label_time: Moment) -> Bool {
  any call_lookup(request, _) returned _ {
    is_request_of(@definitions(), chain, label_time, request)
  }
}

spec fn Plan.has_chain_for(self, request: Request, label_time: Moment) -> Bool {
  any chain in @schedule.chains { is_request_of(@definitions(), chain, label_time, request) }
}

// Whether the chain goes from a derived feature to a raw one with the request's source, and the
// request's cutoff is exactly the label time minus the chain's delays. Its known-by time leaves out
// the raw feature's.
spec fn is_request_of(
  definitions: [Feature],
  chain: [Size],
  label_time: Moment,
  request: Request,
) -> Bool {
  chain.last() is some(end)
    and leads_to(definitions, chain, end)
    and definitions[end].rule is :raw(raw)
    and request.source == raw.source
    and request.cutoff.micros() == label_time.micros() - total_delay(definitions, chain)
    and request.known_by.micros() == request.cutoff.micros() + definitions[end].delay.micros()
}

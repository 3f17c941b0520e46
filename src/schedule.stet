// Walks each derivation, to work out which values a row needs and how far before the label time.
// None of that depends on the label time, so it's done once.
import ./catalog { Catalog, DefinitionError, has_fault, long_chain_is_fault }
import ./chains { is_chain, leads_to, total_delay }
import ./features { Feature }
import ./time_limits { first_moment }

// A feature's value at the cutoff that's `lag` before the label time. Chains that reach a feature
// with the same total delay share a step, since there can be exponentially many of them.
pub data Step { feature: Size, lag: Duration }

// The steps in the order that they were found, each with a chain that led to it.
type Found = Map<Step, ProofOnly<List<Size>>>

pub type Schedule {
  pub readonly catalog: Catalog,
  pub readonly steps: List<Step>,
  // For each step, the steps that give it its inputs.
  pub readonly inputs: List<List<Size>>,
  // For each step, a chain that led to it.
  pub readonly chains: ProofOnly<List<List<Size>>>,
  // The positions of the derived features. The steps begin with one for each of these.
  pub readonly columns: List<Size>,
}
  claim @chains.size == @steps.size
    and every i, step in @steps { is_reached_by(@catalog.features, step, @chains[i]) }

  claim @inputs.size == @steps.size
    and every i, step in @steps { are_inputs_of(@catalog, @steps, step, @inputs[i]) }

  claim @columns[..] == derived_positions(@catalog.features)
  claim begins_with_columns(@catalog.features, @steps, @columns)

pub spec fn derived_positions(features: [Feature]) -> [Int] {
  range_list(0, features.size).filter(position => features[position].rule is :derived(_))
}

spec fn begins_with_columns(features: [Feature], steps: [Step], columns: [Size]) -> Bool {
  columns.size <= steps.size and every i, position in columns {
    position < features.size
      and steps[i].feature == position
      and steps[i].lag == features[position].delay
  }
}

// Whether the chain leads to the step's feature, and its delays add up to the step's lag.
pub spec fn is_reached_by(features: [Feature], step: Step, chain: [Size]) -> Bool {
  leads_to(features, chain, step.feature) and step.lag.micros() == total_delay(features, chain)
}

// Whether `inputs` has a step for each input of the step's feature, earlier by that input's delay.
pub spec fn are_inputs_of(catalog: Catalog, steps: [Step], step: Step, inputs: [Size]) -> Bool {
  step.feature < catalog.features.size
    and inputs.size == catalog.inputs[step.feature].size
    and every k, input in inputs {
      input < steps.size
        and steps[input].feature == catalog.inputs[step.feature][k]
        and steps[input].lag.micros()
          == step.lag.micros() + catalog.features[steps[input].feature].delay.micros()
    }
}

spec fn are_all_reached(features: [Feature], found: Found) -> Bool {
  every step, chain in found { is_reached_by(features, step, chain) }
}

pub fn Schedule.new(take catalog: Catalog) -> Schedule fails DefinitionError {
  claim if succeeds { identical(result.catalog, old catalog) }
  claim if fails error { has_fault(catalog.features, error) }

  var found = Found(), columns = List<Size>()
  for position, feature in catalog.features {
    invariant columns[..]
      == range_list(0, position).filter(i => catalog.features[i].rule is :derived(_))
    invariant columns.size == found.size and every column in columns { column < position }
    invariant begins_with_columns(catalog.features, found.keys(), columns)

    if feature.rule is :derived(_) {
      found[Step { feature: position, lag: feature.delay }] = proof_only([position])
      columns.push(position)
    }
  }

  var inputs = List<List<Size>>()
  while inputs.size < found.size {
    // `found` is also the queue. Each step in it has a chain, and those that are done have inputs.
    invariant are_all_reached(catalog.features, found)
    invariant inputs.size <= found.size
    invariant every i in 0..inputs.size {
      are_inputs_of(catalog, found.keys(), found.keys()[i], inputs[i])
    }

    inputs.push(find_inputs(catalog, edit found, inputs.size))
  }

  Schedule { catalog, steps: found.keys(), inputs, chains: proof_only(found.values()), columns }
}

// Returns the steps that give step number `user` its inputs, and adds those that are new.
fn find_inputs(catalog: Catalog, edit found: Found, user: Size) -> List<Size>
    fails DefinitionError {
  proved require user < found.size and are_all_reached(catalog.features, found)
  claim if succeeds { are_all_reached(catalog.features, found) }
  claim if succeeds { (old found).keys().is_prefix_of(found.keys()) }
  claim if succeeds {
    are_inputs_of(catalog, found.keys(), (old found).keys()[user], result)
  }

  claim if fails error { has_fault(catalog.features, error) }

  step = found.key_at(user)
  spec chain = found.value_at(user)
  var inputs = List<Size>()
  for feature in catalog.inputs[step.feature] {
    proof long_chain_is_fault(catalog.features, chain + [feature], feature)
    lag = add_delay(step.lag, catalog.features[feature])
    inputs.push(found.position_or_insert(Step { feature, lag }, proof_only(chain + [feature])))
  }

  inputs
}

// A plain + would clamp the sum, which would make a cutoff too late.
fn add_delay(lag: Duration, feature: Feature) -> Duration fails DefinitionError {
  Duration.checked_from_micros(lag.micros() + feature.delay.micros())
    else fail :delays_too_long(feature.name)
}

pub fn Schedule.feature_of(self, step: Size) -> read Feature {
  require step < @steps.size
  claim identical(result, @catalog.features[@steps[step].feature])

  @catalog.features[@steps[step].feature]
}

// Whether `order` has every step once, and has each after its inputs.
pub spec fn is_inputs_first(schedule: Schedule, order: [Size]) -> Bool {
  (every step in 0..schedule.steps.size { order.has(step) })
    and (every j in 0..order.size {
      every i in 0..j { order[i] != order[j] }
    })
    and every place, step in order {
      step < schedule.steps.size
        and every input in schedule.inputs[step] { order[..place].has(input) }
    }
}

// Returns the numbers of the steps, in an order that they can be computed in.
pub fn Schedule.inputs_first(self) -> List<Size> {
  claim is_inputs_first(self, result)

  var order = List<Size>.filled_by(@steps.size, step => step)
  order.sort_by_int(step => @catalog.ranks[@steps[step].feature])
  prove every step in 0..@steps.size { order.has(step) }
  prove every place, step in order {
    every input in @inputs[step] { order[..place].has(input) }
  } by {
    // An input has a lower rank than its user, so the sort put it earlier.
    prove @catalog.ranks[@steps[input].feature] < @catalog.ranks[@steps[step].feature]
  }

  order
}

// A feature's cutoff would be before the first Moment, about 18,000 years before 1970.
pub data CutoffOutOfRange { feature: Text, label_time: Moment }

CutoffOutOfRange is Shown {
  fn text(self) -> Text {
    "the cutoff of {@feature} for {@label_time} is too far in the past"
  }
}

// Whether the step is a lookup whose cutoff would be before the first Moment.
pub spec fn Schedule.is_too_early(self, step: Size, label_time: Moment) -> Bool {
  step < @steps.size
    and @feature_of(step).rule is :raw(_)
    and label_time.micros() - @steps[step].lag.micros() < first_moment.micros()
}

// A plain - would clamp the result, which would make it too late.
pub fn Schedule.cutoff(self, step: Size, label_time: Moment) -> Moment fails CutoffOutOfRange {
  require step < @steps.size
  spec exact = label_time.micros() - total_delay(@catalog.features, @chains[step])
  claim if exact >= first_moment.micros() { succeeds and result.micros() == exact } else { fails }

  Moment.checked_from_micros(label_time.micros() - @steps[step].lag.micros())
    else fail CutoffOutOfRange { feature: @feature_of(step).name, label_time }
}

// Whether these steps include all of their own inputs.
pub spec fn is_closed(schedule: Schedule, steps: [Int]) -> Bool {
  every step in steps {
    0 <= step < schedule.steps.size and every input in schedule.inputs[step] { steps.has(input) }
  }
}

// The step that a chain ends at, if its first feature is that of the step `start`.
pub spec fn step_at_end(schedule: Schedule, start: Int, chain: [Size]) -> Int {
  if chain.size <= 1 { return start }
  user = step_at_end(schedule, start, chain[..chain.size - 1])
  if not (0 <= user < schedule.steps.size) { return start }
  k = schedule.catalog.inputs[schedule.steps[user].feature].find(chain[chain.size - 1])
    else return start
  schedule.inputs[user][k]
}

// No chain is left out of a schedule. From a column on, each one ends at a step with its total
// delay, and never leaves a closed set of steps.
pub proof fn chain_has_step(schedule: Schedule, column: Size, among: [Int], chain: [Size]) {
  require is_closed(schedule, among), among.has(column), column < schedule.columns.size
  require is_chain(schedule.catalog.features, chain), chain[0] == schedule.columns[column]

  spec step = step_at_end(schedule, column, chain)
  claim among.has(step)
    and 0 <= step < schedule.steps.size
    and schedule.steps[step].feature == chain[chain.size - 1]
    and schedule.steps[step].lag.micros() == total_delay(schedule.catalog.features, chain)

  if chain.size > 1 {
    chain_has_step(schedule, column, among, chain[..chain.size - 1])
    prove schedule.catalog.inputs[chain[chain.size - 2]].has(chain[chain.size - 1])
  }
}

// The same, for a chain from any derived feature, and for the whole schedule.
pub proof fn schedule_has_chain(schedule: Schedule, chain: [Size]) {
  require chain.size > 0, leads_to(schedule.catalog.features, chain, chain[chain.size - 1])
  claim any step in schedule.steps { is_reached_by(schedule.catalog.features, step, chain) }

  prove range_list(0, schedule.catalog.features.size)[chain[0]] == chain[0]

  all = range_list(0, schedule.steps.size)
  prove every step in 0..schedule.steps.size { all[step] == step and all.has(step) }
  if schedule.columns.find(chain[0]) is some(column) {
    chain_has_step(schedule, column, all, chain)
  }
}

// Checks a list of definitions, and resolves their inputs from names to positions in that list.
import graph
import ./chains { has_no_cycle, is_chain, leads_to, total_delay }
import ./features { Feature }
import ./time_limits { longest_duration }

pub type DefinitionError =
  | duplicate_name(Text)
  | negative_delay(Text)
  | empty_window(Text)
  | unknown_input(UnknownInput)
  // Each of these features uses the next, and the last uses the first.
  | cycle(List<Text>)
  // The delays along a chain to this feature add up to more than a Duration holds.
  | delays_too_long(Text)

pub data UnknownInput { feature: Text, input: Text }

DefinitionError is Shown {
  fn text(self) -> Text {
    match self {
      :duplicate_name(name) => "{name} is defined more than once"
      :negative_delay(name) => "{name} has a negative delay, which would read the future"
      :empty_window(name) => "{name} needs a window that's longer than 0s"
      :unknown_input(unknown) => "{unknown.feature} uses {unknown.input}, which isn't defined"
      :delays_too_long(name) => "the delays that lead to {name} add up to over 36,000 years"
      :cycle(names) => {
        "a definition refers to itself: {(names + names.first_items(1)).join(" -> ")}"
      }
    }
  }
}

// Whether the definitions really have the fault that an error names.
pub spec fn has_fault(features: [Feature], error: DefinitionError) -> Bool {
  match error {
    :duplicate_name(name) => any j in 0..features.size {
      features[j].name == name and any i in 0..j { features[i].name == name }
    }
    :negative_delay(name) => any feature in features { feature.name == name and feature.delay < 0s }
    :empty_window(name) => any feature in features {
      feature.name == name and has_empty_window(feature)
    }
    :unknown_input(unknown) => {
      (any feature in features {
        feature.name == unknown.feature and feature.inputs().has(unknown.input)
      }) and every feature in features { feature.name != unknown.input }
    }
    :delays_too_long(name) => any chain: AnyChain { is_too_long(features, chain.positions, name) }
    :cycle(names) => is_cycle(features, names)
  }
}

// Whether each of these features uses the next, and the last uses the first.
spec fn is_cycle(features: [Feature], names: [Text]) -> Bool {
  names.size > 0 and every i, name in names {
    any feature in features {
      feature.name == name and feature.inputs().has(names[(i + 1) % names.size])
    }
  }
}

// An `any` over a plain List would leave out the chains that are too long for memory.
spec data AnyChain { positions: List<Size> }

// Whether the chain leads to the feature `name`, and its delays add up to more than any Duration.
spec fn is_too_long(features: [Feature], chain: [Size], name: Str) -> Bool {
  chain.last() is some(end)
    and leads_to(features, chain, end)
    and features[end].name == name
    and total_delay(features, chain) > longest_duration.micros()
}

// Definitions that passed every check. The three lists are indexed alike.
pub type Catalog {
  pub readonly features: List<Feature>,
  // The positions of each feature's inputs.
  pub readonly inputs: List<List<Size>>,
  // Each feature's place in an order that has inputs before the features that use them.
  pub readonly ranks: List<Size>,
}
  claim every feature in @features { feature.delay >= 0s and not has_empty_window(feature) }
  claim every i in 0..@features.size {
    every j in 0..i { @features[i].name != @features[j].name }
  }

  claim @inputs.size == @features.size
    and every i, feature in @features { resolves(@features, feature.inputs(), @inputs[i]) }

  claim is_ranking(@ranks, @inputs)

spec fn has_empty_window(feature: Feature) -> Bool {
  feature.rule is :raw(raw) and raw.reading is :rolling(rolling) and rolling.window.micros() <= 0
}

spec fn is_ranking(ranks: [Size], inputs: [List<Size>]) -> Bool {
  ranks.size == inputs.size and every user in 0..inputs.size {
    every input in inputs[user] { input < ranks.size and ranks[input] < ranks[user] }
  }
}

// Whether the features at `positions` have these names, in this order.
pub spec fn resolves(features: [Feature], names: [Text], positions: [Size]) -> Bool {
  positions.size == names.size and every k, position in positions {
    position < features.size and features[position].name == names[k]
  }
}

pub fn Catalog.new(features: [Feature]) -> Catalog fails DefinitionError {
  claim if succeeds { identical(result.features[..], features) }
  claim if fails error { has_fault(features, error) }

  for feature in features { check_times(feature) }
  positions = positions_by_name(features)
  inputs = features.map(feature => resolve_inputs(feature, positions))
  ranks = rank(inputs) catch cycle { fail :cycle(names_on(cycle, features)) }

  Catalog { features, inputs, ranks }
}

fn check_times(feature: Feature) fails DefinitionError {
  if feature.delay < 0s { fail :negative_delay(feature.name) }
  if feature.rule is :raw(raw) and raw.reading is :rolling(rolling) and rolling.window <= 0s {
    fail :empty_window(feature.name)
  }
}

// Whether `positions` leads from each feature's name to that feature, and has nothing else.
spec fn is_index_of(positions: Map<Text, Size>, features: [Feature]) -> Bool {
  (every i, feature in features { positions.get(feature.name) == i })
    and every name, i in positions { i < features.size and features[i].name == name }
}

fn positions_by_name(features: [Feature]) -> Map<Text, Size> fails DefinitionError {
  claim if succeeds { is_index_of(result, features) }
  claim if fails error { has_fault(features, error) }

  var positions = Map<Text, Size>()
  for position, feature in features {
    if positions.has(feature.name) { fail :duplicate_name(feature.name) }
    positions[feature.name] = position
  }

  positions
}

fn resolve_inputs(feature: Feature, positions: Map<Text, Size>) -> List<Size>
    fails DefinitionError {
  feature.inputs().map(input => {
    positions.get(input)
      else fail DefinitionError.unknown_input(UnknownInput { feature: feature.name, input })
  })
}

fn rank(inputs: [List<Size>]) -> List<Size> fails graph.Cycle {
  claim if succeeds { is_ranking(result, inputs) }

  uses = graph.Graph.from_edges(inputs.size, edges_of(inputs)) else {
    panic("the inputs are resolved, and there are fewer than 2^30")
  }

  order = uses.reverse_toposort()
  var ranks = List<Size>.filled(inputs.size, 0)
  for place, position in reverse order {
    invariant every i in place..order.size {
      place <= ranks[order[i]] <= i and order[ranks[order[i]]] == order[i]
    }

    ranks[position] = place
  }

  ranks
}

// `graph` claims nothing about the cycle that it reports, so this checks each link.
fn names_on(cycle: graph.Cycle, features: [Feature]) -> List<Text> {
  claim is_cycle(features, result)

  names = cycle.nodes.map(position => features[position].name)
  is_real = names.size > 0 and every i, position in cycle.nodes {
    features[position].inputs().has(names[(i + 1) % names.size])
  }

  if not is_real { panic("`graph` only reports a real cycle") }
  names
}

fn edges_of(inputs: [List<Size>]) -> List<(Int, Int)> {
  claim every user in 0..inputs.size {
    every input in inputs[user] { result.has((user, input)) }
  }

  var edges = List<(Int, Int)>()
  for user in 0..inputs.size {
    for input in inputs[user] { edges.push((user, input)) }
  }

  edges
}

pub proof fn catalog_has_no_cycle(catalog: Catalog) {
  claim has_no_cycle(catalog.features)

  prove every chain: List<Size> {
    if is_chain(catalog.features, chain) and chain.size > 1 { chain[0] != chain[chain.size - 1] }
  } by {
    rank_falls(catalog, chain, chain.size - 1)
  }
}

pub proof fn long_chain_is_fault(features: [Feature], chain: [Size], end: Size) {
  require leads_to(features, chain, end)
  claim if total_delay(features, chain) > longest_duration.micros() {
    has_fault(features, :delays_too_long(features[end].name))
  }
}

// Each link of a chain lowers the rank, so a chain can't come back to where it began.
proof fn rank_falls(catalog: Catalog, chain: [Size], links: Int) {
  require is_chain(catalog.features, chain), 0 <= links < chain.size
  claim catalog.ranks[chain[links]] + links <= catalog.ranks[chain[0]]

  if links > 0 { rank_falls(catalog, chain, links - 1) }
}

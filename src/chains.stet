// The words that the claims use for chains. They read only the caller's own definitions, and a
// chain is a list of positions in those.
import ./features { Feature }

// Whether each feature of the chain names the next one as an input.
pub spec fn is_chain(features: [Feature], chain: [Size]) -> Bool {
  chain.size > 0
    and (every position in chain { position < features.size })
    and every i in 1..chain.size { features[chain[i - 1]].inputs().has(features[chain[i]].name) }
}

// Whether it's a chain from some derived feature down to `end`.
pub spec fn leads_to(features: [Feature], chain: [Size], end: Int) -> Bool {
  is_chain(features, chain)
    and features[chain[0]].rule is :derived(_)
    and chain[chain.size - 1] == end
}

// Whether it's a chain from some derived feature down to a raw one.
pub spec fn leads_to_raw(features: [Feature], chain: [Size]) -> Bool {
  chain.last() is some(end) and leads_to(features, chain, end) and features[end].rule is :raw(_)
}

// The exact sum of the delays of every feature in the chain, both ends included, in microseconds.
pub spec fn total_delay(features: [Feature], chain: [Size]) -> Int {
  chain.sum(position => if position < features.size {
    features[position].delay.micros()
  } else {
    0
  })
}

// Whether no feature leads back to itself, by a chain of any length.
pub spec fn has_no_cycle(features: [Feature]) -> Bool {
  every chain: List<Size> {
    if is_chain(features, chain) and chain.size > 1 { chain[0] != chain[chain.size - 1] }
  }
}

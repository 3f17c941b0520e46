// Reports how each cutoff was reached, from the same steps that the lookups are made from.
import ./chains { leads_to_raw, total_delay }
import ./features { Feature }
import ./schedule {
  CutoffOutOfRange, Schedule, chain_has_step, is_closed, is_reached_by, step_at_end,
}

// One lookup, and the chain of features that led to it, from a derived one down to the raw one.
pub data Trace { source: Text, cutoff: Moment, label_time: Moment, links: List<Link> }

// `cutoff` is where the chain stands once this feature's delay has been subtracted.
pub data Link { feature: Text, delay: Duration, cutoff: Moment }

// The lookup's known-by time, which is where the chain stood before its raw feature's delay.
pub fn Trace.known_by(self) -> Moment {
  if @links.size > 1 { @links[@links.size - 2].cutoff } else { @label_time }
}

Trace is Shown {
  fn text(self) -> Text {
    delays = @links.map(link => " - {in_largest_unit(link.delay)} ({link.feature})")
    "{@source} up to {@cutoff} = {@label_time}{delays.join("")}, known by {@known_by()}"
  }
}

// A Duration's own text is in seconds, which is hard to read for hours and days.
fn in_largest_unit(delay: Duration) -> Text {
  if delay == 0s { return "0s" }
  for (unit, suffix) in [(24h, "d"), (1h, "h"), (1m, "m")] {
    if delay % unit == 0s { return "{delay / unit}{suffix}" }
  }

  "{delay}"
}

// Whether the trace follows the definitions from the feature `name` to a raw one with its source,
// and subtracts exactly each feature's delay on the way. Its known-by time leaves out the last.
pub spec fn is_true_to(
  definitions: [Feature],
  name: Str,
  label_time: Moment,
  trace: Trace,
) -> Bool {
  trace.label_time == label_time
    and trace.links.first() is some(first)
    and first.feature == name
    and first.cutoff.micros() == label_time.micros() - first.delay.micros()
    and (every i in 1..trace.links.size {
      follows(definitions, trace.links[i - 1], trace.links[i])
    })
    and trace.links.last() is some(last)
    and trace.cutoff == last.cutoff
    and trace.known_by().micros() == trace.cutoff.micros() + last.delay.micros()
    and any feature in definitions {
      last.shows(feature) and feature.rule is :raw(raw) and raw.source == trace.source
    }
}

spec fn follows(definitions: [Feature], user: Link, input: Link) -> Bool {
  input.cutoff.micros() == user.cutoff.micros() - input.delay.micros()
    and any feature in definitions { user.shows(feature) and feature.inputs().has(input.feature) }
}

spec fn Link.shows(self, feature: Feature) -> Bool {
  @feature == feature.name and @delay == feature.delay
}

// Whether every chain from the feature `name` to a raw one is reported.
pub spec fn reports_every_chain(
  definitions: [Feature],
  name: Str,
  label_time: Moment,
  traces: [Trace],
) -> Bool {
  every chain: List<Size> {
    if is_raw_chain_from(definitions, name, chain) {
      reports(definitions, chain, label_time, traces)
    }
  }
}

spec fn is_raw_chain_from(definitions: [Feature], name: Str, chain: [Size]) -> Bool {
  leads_to_raw(definitions, chain) and definitions[chain[0]].name == name
}

// Whether some trace ends at the chain's last feature, with the chain's own cutoff.
spec fn reports(
  definitions: [Feature],
  chain: [Size],
  label_time: Moment,
  traces: [Trace],
) -> Bool {
  cutoff = label_time.micros() - total_delay(definitions, chain)
  chain.last() is some(end)
    and end < definitions.size
    and any trace in traces { trace.ends_at(definitions[end], cutoff) }
}

spec fn Trace.ends_at(self, feature: Feature, cutoff: Int) -> Bool {
  @links.last() is some(last) and last.shows(feature) and @cutoff.micros() == cutoff
}

// Returns a trace for each lookup that a column's value depends on.
pub fn traces(schedule: Schedule, column: Size, label_time: Moment) -> List<Trace>
    fails CutoffOutOfRange {
  require column < schedule.columns.size
  spec definitions = schedule.catalog.features
  spec name = schedule.feature_of(column).name
  claim if succeeds {
    every trace in result { is_true_to(definitions, name, label_time, trace) }
  }

  claim if succeeds { reports_every_chain(definitions, name, label_time, result) }
  claim if fails {
    any step in 0..schedule.steps.size { schedule.is_too_early(step, label_time) }
  }

  paths = paths_to_lookups(schedule, column)
  var found = List<Trace>()
  for done, path in paths {
    invariant found.size == done
    invariant every i, trace in found { is_trace_of(schedule, paths[i], label_time, trace) }

    found.push(trace_of(schedule, path, label_time))
  }

  prove every chain: List<Size> {
    if is_raw_chain_from(definitions, name, chain) {
      reports(definitions, chain, label_time, found)
    }
  }

  found
}

// Whether each step is an input of the one before, from `start` on.
spec fn is_path(schedule: Schedule, start: Size, path: [Size]) -> Bool {
  (every step in path { step < schedule.steps.size })
    and (path.size == 0 or path[0] == start)
    and every i in 1..path.size { schedule.inputs[path[i - 1]].has(path[i]) }
}

spec fn is_path_to_lookup(schedule: Schedule, start: Size, path: [Size]) -> Bool {
  is_path(schedule, start, path)
    and path.last() is some(end)
    and schedule.feature_of(end).rule is :raw(_)
}

// Whether the path ends at the chain's last feature, with the same total delay.
spec fn ends_like(schedule: Schedule, path: [Size], chain: [Size]) -> Bool {
  path.last() is some(end)
    and end < schedule.steps.size
    and is_reached_by(schedule.catalog.features, schedule.steps[end], chain)
}

spec fn is_trace_of(schedule: Schedule, path: [Size], label_time: Moment, trace: Trace) -> Bool {
  path.last() is some(end)
    and end < schedule.steps.size
    and trace.ends_at(
      schedule.feature_of(end),
      label_time.micros() - schedule.steps[end].lag.micros(),
    )
}

// Returns the first path to each raw step that `start` depends on. It keeps its own stack, since a
// chain can be of any length.
fn paths_to_lookups(schedule: Schedule, start: Size) -> List<List<Size>> {
  require start < schedule.steps.size
  proved require start < schedule.columns.size
  claim every path in result { is_path_to_lookup(schedule, start, path) }
  claim every chain: List<Size> {
    if leads_to_raw(schedule.catalog.features, chain) and chain[0] == schedule.columns[start] {
      any path in result { ends_like(schedule, path, chain) }
    }
  }

  var paths = List<List<Size>>(), path: List<Size> = [start]

  // For each step that has been reached, how many of its inputs have been tried.
  var tried = Map<Size, Size>()
  while path.last() is some(step) {
    invariant is_path(schedule, start, path)

    // Nothing is skipped. Each input that's been tried is reached, or is about to be. A step only
    // leaves the path once all of its inputs have been tried, and if it's raw, it's reported then.
    invariant tried.has(start) or path.last() == start
    invariant every i in 0..path.size - 1 { tried.has(path[i]) }
    invariant every user, count in tried {
      user < schedule.steps.size and count <= schedule.inputs[user].size and every k in 0..count {
        tried.has(schedule.inputs[user][k]) or path.last() == schedule.inputs[user][k]
      }
    }

    invariant every user, count in tried { path.has(user) or count == schedule.inputs[user].size }
    invariant every user, _ in tried {
      if schedule.feature_of(user).rule is :raw(_) {
        path.has(user) or any found in paths { found.last() == user }
      }
    }

    count = tried.get_or_insert(step, 0)
    if schedule.inputs[step].get(count) is some(input) {
      tried[step] = count + 1
      if not tried.has(input) { path.push(input) }
    } else {
      if schedule.feature_of(step).rule is :raw(_) { paths.push(path) }
      _ = path.pop()
    }
  }

  spec reached = tried.keys()
  prove is_closed(schedule, reached)
  prove every chain: List<Size> {
    if leads_to_raw(schedule.catalog.features, chain) and chain[0] == schedule.columns[start] {
      any found in paths { ends_like(schedule, found, chain) }
    }
  } by {
    chain_has_step(schedule, start, reached, chain)
    prove tried.has(Size(step_at_end(schedule, start, chain)))
  }

  paths
}

fn trace_of(schedule: Schedule, path: [Size], label_time: Moment) -> Trace fails CutoffOutOfRange {
  proved require path.size > 0
    and path[0] < schedule.columns.size
    and is_path_to_lookup(schedule, path[0], path)
  claim if succeeds {
    is_true_to(schedule.catalog.features, schedule.feature_of(path[0]).name, label_time, result)
  }

  claim if succeeds { is_trace_of(schedule, path, label_time, result) }
  claim if fails { schedule.is_too_early(path[path.size - 1], label_time) }

  proof lags_rise(schedule, path)
  var links = List<Link>()
  for i, step in path {
    invariant links.size == i
    invariant every j, link in links {
      link.shows(schedule.feature_of(path[j]))
        and link.cutoff.micros() == label_time.micros() - schedule.steps[path[j]].lag.micros()
    }

    feature = schedule.feature_of(step)
    cutoff = schedule.cutoff(step, label_time)
    links.push(Link { feature: feature.name, delay: feature.delay, cutoff })
  }

  // Each link follows from the one before, since its step is an input of that one's.
  prove every i in 1..links.size { follows(schedule.catalog.features, links[i - 1], links[i]) } by {
    input_follows(schedule, path[i - 1], path[i])
  }

  :raw(raw) = schedule.feature_of(path[path.size - 1]).rule else panic("a path ends at a lookup")
  Trace { source: raw.source, cutoff: links[links.size - 1].cutoff, label_time, links }
}

proof fn input_follows(schedule: Schedule, user: Size, input: Size) {
  require user < schedule.steps.size, input < schedule.steps.size, schedule.inputs[user].has(input)
  claim schedule.feature_of(user).inputs().has(schedule.feature_of(input).name)
  claim schedule.steps[input].lag.micros()
    == schedule.steps[user].lag.micros() + schedule.feature_of(input).delay.micros()
}

// No step of a path has a longer lag than its last.
proof fn lags_rise(schedule: Schedule, path: [Size]) {
  require path.size > 0, is_path(schedule, path[0], path)
  claim every step in path {
    schedule.steps[step].lag <= schedule.steps[path[path.size - 1]].lag
  }

  if path.size > 1 { lags_rise(schedule, path[..path.size - 1]) }
}

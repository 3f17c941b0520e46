// Reports how each cutoff was reached, from the same steps that the lookups are made from.
import ./features { Feature }
import ./schedule { CutoffOutOfRange, Schedule }

// One lookup, and the chain of features that led to it, from a derived one down to the raw one.
pub data Trace { source: Text, cutoff: Moment, label_time: Moment, links: List<Link> }

// `cutoff` is where the chain stands once this feature's delay has been subtracted.
pub data Link { feature: Text, delay: Duration, cutoff: Moment }

Trace is Shown {
  fn text(self) -> Text {
    delays = @links.map(link => " - {in_largest_unit(link.delay)} ({link.feature})")
    "{@source} up to {@cutoff} = {@label_time}{delays.join("")}"
  }
}

// A Duration's own text is in seconds, which is hard to read for hours and days.
fn in_largest_unit(delay: Duration) -> Text {
  if delay == 0s { return "0s" }
  for (unit, suffix) in [(24h, "d"), (1h, "h"), (1m, "m")] {
    if delay % unit == 0s { return "{delay / unit}{suffix}" }
  }

  "{delay}"
}

// Whether the trace follows the definitions from the feature `name` to a raw one with its source,
// and subtracts exactly each feature's delay on the way.
pub spec fn is_true_to(
  definitions: [Feature],
  name: Str,
  label_time: Moment,
  trace: Trace,
) -> Bool {
  trace.label_time == label_time
    and trace.links.first() is some(first)
    and first.feature == name
    and first.cutoff.micros() == label_time.micros() - first.delay.micros()
    and (every i in 1..trace.links.size {
      follows(definitions, trace.links[i - 1], trace.links[i])
    })
    and trace.links.last() is some(last)
    and trace.cutoff == last.cutoff
    and any feature in definitions {
      last.shows(feature) and feature.rule is :raw(raw) and raw.source == trace.source
    }
}

spec fn follows(definitions: [Feature], user: Link, input: Link) -> Bool {
  input.cutoff.micros() == user.cutoff.micros() - input.delay.micros()
    and any feature in definitions { user.shows(feature) and feature.inputs().has(input.feature) }
}

spec fn Link.shows(self, feature: Feature) -> Bool {
  @feature == feature.name and @delay == feature.delay
}

// Returns a trace for each lookup that a column's value depends on.
pub fn traces(schedule: Schedule, column: Size, label_time: Moment) -> List<Trace>
    fails CutoffOutOfRange {
  require column < schedule.columns.size
  claim if succeeds {
    every trace in result {
      is_true_to(schedule.catalog.features, schedule.feature_of(column).name, label_time, trace)
    }
  }

  var found = List<Trace>()
  for path in paths_to_lookups(schedule, column) {
    found.push(trace_of(schedule, path, label_time))
  }

  found
}

// Whether each step is an input of the one before, from `start` on.
spec fn is_path(schedule: Schedule, start: Size, path: [Size]) -> Bool {
  (every step in path { step < schedule.steps.size })
    and (path.size == 0 or path[0] == start)
    and every i in 1..path.size { schedule.inputs[path[i - 1]].has(path[i]) }
}

spec fn is_path_to_lookup(schedule: Schedule, start: Size, path: [Size]) -> Bool {
  is_path(schedule, start, path)
    and path.last() is some(end)
    and schedule.feature_of(end).rule is :raw(_)
}

// Returns the first path to each raw step that `start` depends on. It keeps its own stack, since a
// chain can be of any length.
fn paths_to_lookups(schedule: Schedule, start: Size) -> List<List<Size>> {
  require start < schedule.steps.size
  claim every path in result { is_path_to_lookup(schedule, start, path) }

  var paths = List<List<Size>>(), path: List<Size> = [start]

  // For each step that has been reached, how many of its inputs have been tried.
  var tried = Map<Size, Size>()
  while path.last() is some(step) {
    invariant is_path(schedule, start, path)

    count = tried.get_or_insert(step, 0)
    if schedule.inputs[step].get(count) is some(input) {
      tried[step] = count + 1
      if not tried.has(input) { path.push(input) }
    } else {
      if schedule.feature_of(step).rule is :raw(_) { paths.push(path) }
      _ = path.pop()
    }
  }

  paths
}

fn trace_of(schedule: Schedule, path: [Size], label_time: Moment) -> Trace fails CutoffOutOfRange {
  proved require path.size > 0
    and path[0] < schedule.columns.size
    and is_path_to_lookup(schedule, path[0], path)
  claim if succeeds {
    is_true_to(schedule.catalog.features, schedule.feature_of(path[0]).name, label_time, result)
  }

  var links = List<Link>()
  for i, step in path {
    invariant links.size == i
    invariant every j, link in links {
      link.shows(schedule.feature_of(path[j]))
        and link.cutoff.micros() == label_time.micros() - schedule.steps[path[j]].lag.micros()
    }

    feature = schedule.feature_of(step)
    cutoff = schedule.cutoff(step, label_time)
    links.push(Link { feature: feature.name, delay: feature.delay, cutoff })
  }

  // Each link follows from the one before, since its step is an input of that one's.
  prove every i in 1..links.size { follows(schedule.catalog.features, links[i - 1], links[i]) } by {
    input_follows(schedule, path[i - 1], path[i])
  }

  :raw(raw) = schedule.feature_of(path[path.size - 1]).rule else panic("a path ends at a lookup")
  Trace { source: raw.source, cutoff: links[links.size - 1].cutoff, label_time, links }
}

proof fn input_follows(schedule: Schedule, user: Size, input: Size) {
  require user < schedule.steps.size, input < schedule.steps.size, schedule.inputs[user].has(input)
  claim schedule.feature_of(user).inputs().has(schedule.feature_of(input).name)
  claim schedule.steps[input].lag.micros()
    == schedule.steps[user].lag.micros() + schedule.feature_of(input).delay.micros()
}

// Compares the package with a slow model that follows the spec's words, on generated definitions.
import cutoffs { Feature, HistoryIndex, Observation, Plan, Request }
import ./helpers { QuietSpy, Spy, digits, hour }

// The numbers are small so that chains meet, and values fall on cutoffs and on windows' edges.
type Hours = Int where 0 <= it <= 3
type Time = Int where 0 <= it <= 20
type Source = orders | prices

// An input is picked from among the sketches before this one, so there's never a cycle.
type Kind = latest(Source) | sum(Source, Hours) | mix(u8, u8) | lagged(u8)
data Sketch { kind: Kind, delay: Hours }

type Id = Int where 0 <= it <= 1
type Role = plain | version(Id) | withdrawal(Id)

data Event { source: Source, at: Time, value: u8, arrival: Time?, role: Role }
  where arrival is not none or role is not :withdrawal(_)

data World { drawn: List<Sketch>, is_reversed: Bool, events: List<Event> } where drawn.size <= 9

// The first is always raw, so that the others have something to use.
fn World.sketches(self) -> List<Sketch> { [Sketch { kind: :sum(:orders, 3), delay: 1 }] + @drawn }

// It matters here which input is which, and whether each is missing.
fn mix(values: [F64?]) -> F64? { 2.0 * (values[0] else -1.0) + 3.0 * (try values[1]) }

fn World.definitions(self) -> List<Feature> {
  var definitions = List<Feature>()
  for n, Sketch { kind, delay } in @sketches() {
    definitions.push(match kind {
      :latest(source) => Feature.latest("{n}", source.name, delay * 1h)
      :sum(source, hours) => Feature.rolling_sum("{n}", source.name, (hours + 1) * 1h, delay * 1h)
      :mix(a, b) => Feature.derived("{n}", ["{Int(a) % n}", "{Int(b) % n}"], mix, delay * 1h)
      :lagged(a) => Feature.lagged("{n}", "{Int(a) % n}", delay * 1h)
    })
  }

  if @is_reversed { definitions.reverse() }
  definitions
}

fn Event.observation(self) -> Observation {
  arrived_at = @arrival.map(hour)
  match @role {
    :plain => Observation { at: hour(@at), value: F64(@value), arrived_at }
    :version(id) => Observation { at: hour(@at), value: F64(@value), arrived_at, id }
    :withdrawal(id) => Observation.withdrawal(hour(@at), id, arrived_at else panic("it has one"))
  }
}

fn World.history(self, source: Str) -> List<Observation> {
  @events.filter(event => event.source.name == source).map(event => event.observation())
}

// This returns all that's known by the cutoff, however little was asked for.
fn World.lookup(self, request: Request) -> List<Observation> {
  @history(request.source).filter(each => {
    each.at <= request.cutoff and (each.arrived_at else request.known_by) <= request.known_by
  })
}

// The README's fast lookup, on the events in the order that they were drawn. Nothing is stored for
// a source that has none.
fn World.fast_lookup(self, request: Request) -> List<Observation> {
  var stored = Map<Text, List<Observation>>()
  for event in @events {
    stored.get_or_insert(event.source.name, []).push(event.observation())
  }

  HistoryIndex.new(stored).search(request)
}

// This returns as little as the request allows, by choosing among the versions itself.
fn World.sparing_lookup(self, request: Request) -> List<Observation> {
  source = Source.from_name(request.source) else panic("there's no other source")
  records = @records(source, (request.cutoff - hour(0)) / 1h, (request.known_by - hour(0)) / 1h)
  covered = records.map(event => event.observation()).filter(each => request.covers(each.at))
  if request.is_latest_only { covered.last_items(1) } else { covered }
}

// The model's records at these hours, oldest first. It replays each hour's events as they arrived,
// beginning with those that have no arrival time.
fn World.records(self, source: Source, cutoff: Int, known_by: Int) -> List<Event> {
  var records = List<Event>()
  for at in 0..=cutoff {
    events = @events.filter(event => event.source == source and event.at == at)
    for arrival in -1..=known_by {
      for event in events.filter(event => (event.arrival else -1) == arrival) {
        if event.role is :version(id) | :withdrawal(id) {
          records.retain(record => not (record.at == at and record.role == :version(id)))
        }

        if event.role is not :withdrawal(_) { records.push(event) }
      }
    }
  }

  records
}

// The model: the value of sketch `n` for someone who needs it at hour `needed_at`.
fn World.value(self, n: Int, needed_at: Int) -> F64? {
  sketch = @sketches()[n]
  cutoff = needed_at - sketch.delay
  match sketch.kind {
    :latest(source) => F64((try @records(source, cutoff, needed_at).last()).value)
    :sum(source, hours) => {
      inside = @records(source, cutoff, needed_at).filter(event => cutoff - hours <= event.at)
      F64(inside.sum(event => Int(event.value)))
    }
    :mix(a, b) => mix([@value(Int(a) % n, cutoff), @value(Int(b) % n, cutoff)])
    :lagged(a) => @value(Int(a) % n, cutoff)
  }
}

fn World.derived(self) -> List<Int> {
  var derived = List<Int>()
  for n, sketch in @sketches() {
    if sketch.kind is :mix(_, _) | :lagged(_) { derived.push(n) }
  }

  if @is_reversed { derived.reverse() }
  derived
}

test "every value is the model's" (world: World, labels: [Time; 3]) {
  plan = Plan.new(world.definitions())
  table = plan.compute(labels.map(hour), request => world.lookup(request))
  expect table.columns == world.derived().map(n => "{n}")
  expect table.rows.size == labels.size
  for i, label in labels {
    expect table.rows[i].label_time == hour(label)
    expect table.rows[i].values == world.derived().map(n => world.value(n, label))
  }

  expect plan.compute(labels.map(hour), request => world.sparing_lookup(request)) == table
  expect plan.compute(labels.map(hour), request => world.fast_lookup(request)) == table
}

test "what happens or arrives after a label time doesn't change its row" (
  world: World,
  label: Time,
) {
  expect_no_leak(world, label)
}

// This world without whatever happens or arrives after the label time.
fn World.known_at(self, label: Int) -> World {
  known = @events.filter(event => event.at <= label and (event.arrival else 0) <= label)
  World { ..self, events: known }
}

fn expect_no_leak(world: World, label: Int) {
  past = world.known_at(label)
  plan = Plan.new(world.definitions())
  with_future = plan.compute([hour(20), hour(label)], request => world.lookup(request))
  expect with_future.rows[1] == plan.compute([hour(label)], request => past.lookup(request)).rows[0]
}

// Events that are crowded into four hours, so that most records have several versions.
data Revision { at: Hours, arrival: Hours?, role: Role }
  where arrival is not none or role is not :withdrawal(_)

data Crowd { revisions: List<Revision>, raw_delay: Hours, lag: Hours } where revisions.size <= 14

// Its columns are a latest value and a sum, and no two events in a row have the same value.
fn Crowd.world(self) -> World {
  events = List.filled_by(@revisions.size, n => {
    Revision { at, arrival, role } = @revisions[n]
    Event { source: :prices, at, value: u8(n % 9 + 1), arrival: arrival.map(h => 2 * h), role }
  })

  drawn: List<Sketch> = [
    Sketch { kind: :latest(:prices), delay: @raw_delay },
    Sketch { kind: :sum(:prices, 2), delay: @raw_delay },
    Sketch { kind: :lagged(1), delay: @lag },
    Sketch { kind: :lagged(2), delay: 0 },
  ]

  World { drawn, is_reversed: false, events }
}

test "crowded versions give the model's values, and don't change earlier rows" (crowd: Crowd) {
  world = crowd.world()
  plan = Plan.new(world.definitions())
  table = plan.compute(List.filled_by(10, hour), request => world.lookup(request))
  for label, row in table.rows {
    expect row.values == world.derived().map(n => world.value(n, label))
    expect_no_leak(world, label)
  }

  expect plan.compute(List.filled_by(10, hour), request => world.fast_lookup(request)) == table
}

test "a summary gets the model's records, in the model's order" (crowd: Crowd) {
  world = crowd.world()
  plan = Plan.new([
    Feature.rolling("digits", "prices", 24h, digits, crowd.raw_delay * 1h),
    Feature.lagged("column", "digits", 0s),
  ])

  table = plan.compute(List.filled_by(10, hour), request => world.lookup(request))
  for label, row in table.rows {
    records = world.records(:prices, label - crowd.raw_delay, label)
    expect row.values == [digits(records.map(event => F64(event.value)))]
  }

  expect plan.compute(List.filled_by(10, hour), request => world.fast_lookup(request)) == table
}

// The model of filling: sketch `n` at one of these label times, if its column is named.
fn World.filled_value(self, n: Int, label: Int, labels: [Time]) -> F64? {
  if @value(n, label) is some(value) { return value }
  real = labels.filter(other => other <= label).filter_map(other => @value(n, other))
  if real.is_empty() { none } else { real.sum() / F64(real.size) }
}

test "every filled value is the model's" (world: World, labels: [Time; 6], is_named: [Bool; 10]) {
  names = world.derived().filter(n => is_named[n]).map(n => "{n}")
  plan = Plan.new(world.definitions())
  table = plan.compute_filled(labels.map(hour), names, request => world.lookup(request))
  expect table.rows.map(row => row.label_time) == labels.map(hour)
  for i, label in labels {
    expect table.rows[i].values == world.derived().map(n => {
      if is_named[n] { world.filled_value(n, label, labels) } else { world.value(n, label) }
    })
  }
}

// Withdrawals leave gaps after real values, which the generated worlds seldom have.
test "crowded versions give the model's filled values, which don't know the future" (
  crowd: Crowd,
  labels: [Hours; 6],
) {
  world = crowd.world()
  hours: List<Time> = labels.map(n => 3 * n)
  plan = Plan.new(world.definitions())
  table = plan.compute_filled(hours.map(hour), ["3", "4"], request => world.lookup(request))
  for i, label in hours {
    expect table.rows[i].values == world.derived().map(n => world.filled_value(n, label, hours))

    past = world.known_at(label)
    earlier = plan.compute_filled(hours.map(hour), ["3", "4"], request => past.lookup(request))
    expect table.rows[i] == earlier.rows[i]
  }
}

// The model's lookups for sketch `n`, one for each chain: the raw sketch, its source, the
// cutoff and the known-by time.
fn World.lookups(self, n: Int, needed_at: Int) -> List<(Text, Text, Moment, Moment)> {
  sketch = @sketches()[n]
  cutoff = needed_at - sketch.delay
  match sketch.kind {
    :latest(source) | :sum(source, _) => [("{n}", source.name, hour(cutoff), hour(needed_at))]
    :mix(a, b) => @lookups(Int(a) % n, cutoff) + @lookups(Int(b) % n, cutoff)
    :lagged(a) => @lookups(Int(a) % n, cutoff)
  }
}

test "the report has each of the model's lookups, once" (world: World, label: Time) {
  plan = Plan.new(world.definitions())
  for n in world.derived() {
    traces = plan.explain("{n}", hour(label)) else panic("the feature is derived")
    reported = traces.map(trace => {
      (trace.links[trace.links.size - 1].feature, trace.source, trace.cutoff, trace.known_by())
    })

    expect reported.sorted() == Set.of(world.lookups(n, label)).keys().sorted()
  }
}

test "just the model's lookups are made, once each" (world: World, label: Time)
    with Spy = QuietSpy {} {
  _ = Plan.new(world.definitions()).compute([hour(label)], request => {
    Spy.saw(request.source, request.cutoff, request.known_by)
    []
  })

  wanted = Set.of(world.derived().flat_map(n => world.lookups(n, label)))
  expect Spy.saw.calls
      .map(call => (call.args.source, call.args.cutoff, call.args.known_by))
      .sorted()
    == wanted.map(((_, source, cutoff, known_by)) => (source, cutoff, known_by)).sorted()
}

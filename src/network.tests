fn always(delay: Duration) -> Fault { :delay(Delay { least: delay, most: delay }) }

test "with no conditions, a message arrives once, after 1ms" {
  var network = Network([], 1)
  expect network.carry(0, 1, 0s) == [1ms]
}

test "a host's message to itself is never touched" {
  var network = Network([Condition { faults: [:loss(100.0)] }], 1)
  expect network.carry(1, 1, 0s) == [0s]
  expect network.traffic == Traffic {}
}

test "a later condition overrides the faults that it names, on its link and in its period" {
  var network = Network(
    [
      Condition { faults: [:repeat(100.0), always(5ms)] },
      Condition { link: (0, 1), period: Period { start: 1s, end: 2s }, faults: [always(9ms)] },
    ],
    1,
  )
  expect network.carry(0, 1, 999ms) == [5ms, 5ms]
  expect network.carry(0, 1, 1s) == [9ms, 9ms]
  expect network.carry(1, 0, 1s) == [5ms, 5ms]
  expect network.carry(0, 1, 2s) == [5ms, 5ms]
}

test "a later condition can lift a fault" {
  var network = Network(
    [
      Condition { faults: [:loss(100.0), :repeat(100.0), always(5ms)] },
      Condition { faults: [:loss(0.0), :repeat(0.0), always(2ms)] },
    ],
    1,
  )
  expect network.carry(0, 1, 0s) == [2ms]
}

test "each copy of a repeated message has its own delay" {
  faults: List<Fault> = [:repeat(100.0), :delay(Delay { least: 1ms, most: 2ms })]
  var network = Network([Condition { faults }], 1), pairs = Set<List<Duration>>()
  for _ in 0..100 { pairs.add(network.carry(0, 1, 0s)) }
  expect pairs.size == 4
}

test "faults come at about their rates, and are counted" {
  faults: List<Fault> = [:loss(20.0), :repeat(50.0), :delay(Delay { least: 2ms, most: 4ms })]
  var network = Network([Condition { faults }], 1), delays = List<Duration>()
  for _ in 0..10_000 { delays += network.carry(0, 1, 0s) }

  traffic = network.traffic
  expect traffic.sent == 10_000 and 1800 < traffic.lost < 2200 and 3800 < traffic.repeated < 4200
  expect delays.size == traffic.sent - traffic.lost + traffic.repeated
  expect Set.of(delays) == Set.of([2ms, 3ms, 4ms])
}

// A condition on all links or on one, whose period may be empty, endless or far from the others.
fn random_condition(edit rng: Rng, host_count: Size, span_ms: Size) -> Condition {
  link = (rng.below(host_count), rng.below(host_count))
  start = Duration.from_ms(rng.below(span_ms))
  length = Duration.from_ms(rng.below(if rng.chance(0.5) { 3 } else { span_ms }))
  var faults = List<Fault>()
  for _ in 0..rng.between(1, 3) {
    faults.push(match rng.below(3) {
      0 => :loss(Percent(F64(rng.below(101))))
      1 => :repeat(Percent(F64(rng.below(101))))
      else => always(Duration.from_ms(rng.below(1000)))
    })
  }

  Condition {
    link: if rng.chance(0.3) { none } else { link },
    period: Period { start, end: if rng.chance(0.2) { none } else { start + length } },
    faults,
  }
}

// The slow model: every line that applies is read in order, and overrides the faults that it names.
fn model_quality(conditions: [Condition], link: (HostId, HostId), now: Duration) -> Quality {
  var quality = Quality {}
  for condition in conditions {
    if condition.link is some(other) and other != link { continue }
    if now < condition.period.start { continue }
    if condition.period.end is some(end) and end <= now { continue }
    for fault in condition.faults {
      match fault {
        :loss(percent) => quality.loss = percent
        :repeat(percent) => quality.repeat = percent
        :delay(delay) => quality.delay = delay
      }
    }
  }

  quality
}

test "each message meets the latest faults that cover its link and its time" (seed: u64) {
  var rng = random.new(seed), conditions = List<Condition>()
  for _ in 0..rng.below(20) { conditions.push(random_condition(edit rng, 3, 20)) }

  var network = Network(conditions, 1), now = 0s
  while now < 45ms {
    link = (rng.below(3), rng.below(3))
    expect network.quality(link, now) == model_quality(conditions, link, now)
    now += Duration.from_ms(if rng.chance(0.05) { 10 } else { rng.below(2) })
  }
}

// This runs out of time if a message's cost grows with the number of conditions, whether they're
// spread over many links or piled on a few, and whether they overlap or follow each other.
test "many conditions of any kind don't slow each message down" {
  host_count: Size = each(2, 300)
  span_ms: Size = each(1, 200_000)
  var rng = random.new(1), conditions = List<Condition>()
  for _ in 0..100_000 {
    conditions.push(random_condition(edit rng, host_count, span_ms))
  }

  var network = Network(conditions, 1)
  for ms in 0..200_000 {
    link = (rng.below(host_count), rng.below(host_count))
    now = Duration.from_ms(ms)
    _ = network.carry(link.0, link.1, now)
    if ms % 20_000 == 0 {
      expect network.quality(link, now) == model_quality(conditions, link, now)
    }
  }
}

fn always(delay: Duration) -> Fault { :delay(Delay { least: delay, most: delay }) }

test "with no conditions, a message arrives once, after 1ms" {
  var network = Network([], 1)
  expect network.carry(0, 1, 0s) == [1ms]
}

test "a host's message to itself is never touched" {
  var network = Network([Condition { faults: [:loss(100.0)] }], 1)
  expect network.carry(1, 1, 0s) == [0s]
  expect network.traffic == Traffic {}
}

test "a later condition overrides the faults that it names, on its link and in its period" {
  var network = Network(
    [
      Condition { faults: [:repeat(100.0), always(5ms)] },
      Condition { link: (0, 1), period: Period { start: 1s, end: 2s }, faults: [always(9ms)] },
    ],
    1,
  )
  expect network.carry(0, 1, 999ms) == [5ms, 5ms]
  expect network.carry(0, 1, 1s) == [9ms, 9ms]
  expect network.carry(1, 0, 1s) == [5ms, 5ms]
  expect network.carry(0, 1, 2s) == [5ms, 5ms]
}

test "a later condition can lift a fault" {
  var network = Network(
    [
      Condition { faults: [:loss(100.0), :repeat(100.0), always(5ms)] },
      Condition { faults: [:loss(0.0), :repeat(0.0), always(2ms)] },
    ],
    1,
  )
  expect network.carry(0, 1, 0s) == [2ms]
}

test "each copy of a repeated message has its own delay" {
  faults: List<Fault> = [:repeat(100.0), :delay(Delay { least: 1ms, most: 2ms })]
  var network = Network([Condition { faults }], 1), pairs = Set<List<Duration>>()
  for _ in 0..100 { pairs.add(network.carry(0, 1, 0s)) }
  expect pairs.size == 4
}

test "faults come at about their rates, and are counted" {
  faults: List<Fault> = [:loss(20.0), :repeat(50.0), :delay(Delay { least: 2ms, most: 4ms })]
  var network = Network([Condition { faults }], 1), delays = List<Duration>()
  for _ in 0..10_000 { delays += network.carry(0, 1, 0s) }

  traffic = network.traffic
  expect traffic.sent == 10_000 and 1800 < traffic.lost < 2200 and 3800 < traffic.repeated < 4200
  expect delays.size == traffic.sent - traffic.lost + traffic.repeated
  expect Set.of(delays) == Set.of([2ms, 3ms, 4ms])
}

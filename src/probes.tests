import ./cluster { job, resource }

fn wait(number: Size, began: Tick, step: Size = 0) -> Wait {
  Wait(Request { job: job(number), resource: resource(0), step }, began)
}

fn relayed_by(edit other: Wait, probe: Probe) -> Probe {
  :relayed(next) = other.receive(probe, 99) else panic("the probe was stopped")
  next
}

test "a probe gets past an older job, but not a younger one" {
  var older = wait(1, 0), younger = wait(2, 0)
  expect older.receive(younger.own_probe(), 1) == :relayed(younger.own_probe())
  expect younger.receive(older.own_probe(), 1) == :dropped
}

test "a probe that met only waits as old as its launch confirms the cycle" {
  var older = wait(1, began: 5), younger = wait(2, began: 5)
  expect younger.receive(relayed_by(edit older, younger.own_probe()), 7) == :confirmed
}

test "a probe that met a newer wait starts one more lap, however often it comes home" {
  var older = wait(1, began: 6), younger = wait(2, began: 5)
  first = relayed_by(edit older, younger.own_probe())
  :suspected(second) = younger.receive(first, 8) else panic("it should be suspected")
  expect second == Probe { origin: younger.request, launched: 8, met_newer_wait: false }
  expect younger.receive(first, 9) == :dropped
  expect younger.receive(relayed_by(edit older, second), 10) == :confirmed
}

test "a probe from the job's earlier wait is stale" {
  var later = wait(2, began: 5, step: 3)
  expect later.receive(wait(2, began: 5, step: 1).own_probe(), 9) == :stale
}

test "a copy isn't passed on, but the latest probe is sent at each retry until a crash" {
  var older = wait(1, 0)
  early = wait(2, began: 3).own_probe()
  late = wait(2, began: 4, step: 1).own_probe()
  expect older.receive(early, 5) == :relayed(early)
  expect older.receive(early, 6) == :dropped
  expect older.receive(late, 7) == :relayed(late)
  expect older.receive(early, 8) == :dropped
  expect older.probes() == [older.own_probe(), late]

  older.forget_relayed()
  expect older.probes() == [older.own_probe()]
}

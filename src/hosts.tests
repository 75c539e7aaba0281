import ./cluster { Cluster, lock, resource, unlock, work }

test "a job runs its script, and its host then falls quiet" {
  var cluster = Cluster()
  cluster.start(0, [lock(1), lock(2), unlock(1)])
  cluster.settle()
  expect cluster.history(0) == [
    :started,
    :waiting(resource(1)),
    :locked(resource(1)),
    :waiting(resource(2)),
    :locked(resource(2)),
    :unlocked(resource(1)),
    :finished,
  ]

  cluster.retry()
  expect cluster.in_flight.is_empty() and cluster.timers.is_empty()
}

test "a job that finishes hands on what it still holds" {
  var cluster = Cluster()
  cluster.start(0, [lock(2), work])
  cluster.start(1, [lock(2)])
  cluster.settle()
  expect cluster.latest(1) == :waiting(resource(2))

  cluster.finish_work(0)
  cluster.settle()
  expect cluster.latest(1) == :finished
}

test "a lost request, grant or release is sent again" {
  var cluster = Cluster()
  cluster.start(0, [lock(2)])
  _ = cluster.settle_except(message => message is :acquire(_))
  cluster.retry()
  _ = cluster.settle_except(message => message is :grant(_))
  cluster.retry()
  _ = cluster.settle_except(message => message is :release(_))
  cluster.start(1, [lock(2)])
  cluster.settle()
  expect cluster.latest(0) == :finished and cluster.latest(1) == :waiting(resource(2))

  cluster.retry()
  cluster.settle()
  expect cluster.latest(1) == :finished
}

test "a late grant doesn't end a later wait for the same resource" {
  var cluster = Cluster()
  cluster.start(0, [lock(2), unlock(2), lock(2)])
  cluster.start(1, [lock(2), work])
  grants = cluster.settle_except(message => message is :grant(_))
  for _ in 0..2 {
    cluster.deliver(grants[0])
    cluster.settle()
  }

  expect cluster.latest(0) == :waiting(resource(2)) and cluster.latest(1) == :locked(resource(2))
}

test "locks outlast a crash of every host, and the work begins again" {
  var cluster = Cluster()
  cluster.start(0, [lock(2), work])
  cluster.start(1, [lock(2)])
  cluster.settle()
  for host in 0..3 { cluster.crash_and_restart(host) }
  cluster.settle()
  expect cluster.latest(1) == :waiting(resource(2))

  cluster.finish_work(0)
  cluster.settle()
  expect cluster.latest(1) == :finished
}

import ./cluster { Cluster, always_rerun, job, lock, resource, unlock, work }

test "a job runs its script, and its host then falls quiet" {
  var cluster = Cluster()
  cluster.start(0, [lock(1), lock(2), unlock(1)])
  cluster.settle()
  expect cluster.history(0) == [
    :started,
    :waiting(resource(1)),
    :locked(resource(1)),
    :waiting(resource(2)),
    :locked(resource(2)),
    :unlocked(resource(1)),
    :finished,
  ]

  cluster.retry()
  expect cluster.in_flight.is_empty() and cluster.timers.is_empty()
}

test "a job that finishes hands on what it still holds" {
  var cluster = Cluster()
  cluster.start(0, [lock(2), work])
  cluster.start(1, [lock(2)])
  cluster.settle()
  expect cluster.latest(1) == :waiting(resource(2))

  cluster.finish_work(0)
  cluster.settle()
  expect cluster.latest(1) == :finished
}

test "a lost request, grant or release is sent again" {
  var cluster = Cluster()
  cluster.start(0, [lock(2)])
  _ = cluster.settle_except(message => message is :acquire(_))
  cluster.retry()
  _ = cluster.settle_except(message => message is :grant(_))
  cluster.retry()
  _ = cluster.settle_except(message => message is :release(_))
  cluster.start(1, [lock(2)])
  cluster.settle()
  expect cluster.latest(0) == :finished and cluster.latest(1) == :waiting(resource(2))

  cluster.retry()
  cluster.settle()
  expect cluster.latest(1) == :finished
}

test "a late grant doesn't end a later wait for the same resource" {
  var cluster = Cluster()
  cluster.start(0, [lock(2), unlock(2), lock(2)])
  cluster.start(1, [lock(2), work])
  grants = cluster.settle_except(message => message is :grant(_))
  for _ in 0..2 {
    cluster.deliver(grants[0])
    cluster.settle()
  }

  expect cluster.latest(0) == :waiting(resource(2)) and cluster.latest(1) == :locked(resource(2))
}

test "locks outlast a crash of every host, and the work begins again" {
  var cluster = Cluster()
  cluster.start(0, [lock(2), work])
  cluster.start(1, [lock(2)])
  cluster.settle()
  for host in 0..3 { cluster.crash_and_restart(host) }
  cluster.settle()
  expect cluster.latest(1) == :waiting(resource(2))

  cluster.finish_work(0)
  cluster.settle()
  expect cluster.latest(1) == :finished
}

// Each of these jobs holds the resource with its own number, and waits for the next one's.
fn Cluster.form_cycle(edit self, members: [Size]) {
  for at, number in members {
    @start(number, [lock(number), work, lock(members[(at + 1) % members.size])])
  }

  @settle()
  for number in members { @finish_work(number) }
  @settle()
}

test "a cycle loses just its youngest job, though every member probes at once" {
  members: List<Size> = each([0, 1], [0, 3], [0, 1, 2], [2, 1, 0], [4, 0, 5, 2, 3, 1])
  var cluster = Cluster()
  cluster.form_cycle(members)
  cluster.let_probes_run()
  expect cluster.aborted() == [members.max() else 0]
  expect members.count(number => cluster.latest(number) == :finished) == members.size - 1
}

test "a cycle loses its youngest unprotected job, or its youngest if all are protected" {
  members: List<Size> = each([0, 1], [0, 3], [0, 1, 2], [2, 1, 0], [4, 0, 5, 2, 3, 1])
  var protected_jobs = List<Size>(), others = List<Size>()
  for number in members {
    if each(true, false) { protected_jobs.push(number) } else { others.push(number) }
  }

  var cluster = Cluster(protected_jobs)
  cluster.form_cycle(members)
  cluster.let_probes_run()
  expect cluster.aborted() is [victim] and victim == (others.max() else members.max())
  expect members.count(number => cluster.latest(number) == :finished) == members.size - 1
}

test "an unprotected job that's queued behind a cycle of protected jobs is spared" {
  var cluster = Cluster(protected_jobs: [0, 1])
  cluster.form_cycle([0, 1])
  cluster.start(2, [lock(2), lock(0)])
  cluster.settle()
  cluster.let_probes_run()
  expect cluster.aborted() == [1] and cluster.latest(2) == :finished
}

test "a job sends no probe while it holds no lock, and does once it waits with one" {
  var cluster = Cluster()
  cluster.start(0, [lock(0), lock(1), work, unlock(1), lock(1)])
  cluster.settle()
  cluster.start(1, [lock(1), lock(0)])
  cluster.retry()
  expect cluster.settle_except(message => message is :probe_lock(_, _)).is_empty()

  cluster.finish_work(0)
  cluster.let_probes_run()
  expect cluster.aborted() == [1]
}

test "two cycles lose a job each" {
  var cluster = Cluster()
  cluster.form_cycle([0, 2])
  cluster.form_cycle([1, 3, 4])
  cluster.let_probes_run()
  expect cluster.aborted().sorted() == [2, 4]
}

test "younger jobs that are queued behind a cycle are spared" {
  var cluster = Cluster()
  cluster.form_cycle([0, 1])
  cluster.start(2, [lock(2), lock(0)])
  cluster.start(3, [lock(2)])
  cluster.settle()
  cluster.let_probes_run()
  expect cluster.aborted() == [1]
  expect [0, 2, 3].all(number => cluster.latest(number) == :finished)
}

test "a cycle is still found after its hosts crash in the middle of a lap" {
  var cluster = Cluster()
  cluster.form_cycle([0, 1, 2])
  cluster.retry()
  _ = cluster.settle_except(message => is_probe_coming_home(message, 2))
  for host in 0..3 { cluster.crash_and_restart(host) }
  cluster.let_probes_run()
  expect cluster.aborted() == [2]
}

test "a crash loses the probes that a host was relaying" {
  var cluster = Cluster()
  cluster.start(0, [lock(0), work])
  cluster.start(1, [lock(1), lock(0)])
  cluster.settle()
  cluster.start(2, [lock(2), lock(1)])
  cluster.let_probes_run()
  expect cluster.history(1).has(:relayed_probe(job(2)))

  cluster.crash_and_restart(job(1).host)
  origins = cluster.in_flight.filter_map(envelope => {
    if envelope.message is :probe_lock(_, probe) { probe.origin.job } else { none }
  })

  expect origins == [job(1)]
}

test "a victim's probes die out as soon on a long chain as on a short one, even after a crash" {
  size = each(3, 60)
  var cluster = Cluster()
  for number in 0..size {
    cluster.start(number, [lock(number), work, lock((number + 1) % size), work])
  }

  cluster.settle()
  for number in 0..size { cluster.finish_work(number) }
  cluster.let_probes_run()
  expect cluster.aborted() == [size - 1]

  cluster.crash_and_restart(each(0..3))
  expect cluster.outlived_waits() == []
}

fn is_probe_coming_home(message: Message, number: Size) -> Bool {
  message is :probe_holder(via, probe) and via.job == job(number) and probe.origin.job == via.job
}

test "a stale probe doesn't abort a job that now waits for something else" {
  var cluster = Cluster()
  cluster.start(0, [lock(0), work])
  cluster.start(1, [lock(1), work])
  cluster.start(2, [lock(2), lock(0), lock(1)])
  cluster.settle()
  cluster.retry()
  probes = cluster.settle_except(message => message is :probe_lock(_, _))

  // Job 2 gets resource 0, so its own probe, which was after that resource's holder, finds it.
  cluster.finish_work(0)
  cluster.settle()
  for probe in probes { cluster.deliver(probe) }
  cluster.settle()
  expect cluster.history(2).last_items(2) == [:waiting(resource(1)), :ignored_stale_probe]
}

test "a probe that comes home through waits that never overlapped aborts nobody" {
  // Job 2 waits behind job 1, which is on a cycle with job 0.
  var cluster = Cluster()
  cluster.start(0, [lock(0), work, lock(1), lock(2)])
  cluster.start(1, [lock(1), lock(3), work, lock(0)])
  cluster.settle()
  cluster.start(2, [lock(2), lock(3), work])
  cluster.finish_work(1)
  cluster.settle()
  cluster.retry()
  probes = cluster.settle_except(message => {
    message is :probe_holder(via, probe) and via.job == job(0) and probe.origin.job == job(2)
  })

  // Job 1 is aborted, and job 0 goes on to wait for job 2, whose grant is slow to arrive.
  cluster.finish_work(0)
  for _ in 0..3 {
    cluster.retry()
    _ = cluster.settle_except(message => message is :grant(request) and request.job == job(2))
  }

  expect cluster.aborted() == [1] and cluster.latest(0) == :waiting(resource(2))

  // The probe has now gone from job 2 by way of 1 and 0 to 2, which is still in the same wait.
  for probe in probes { cluster.deliver(probe) }
  cluster.settle()
  expect cluster.latest(2) == :suspected_cycle
  cluster.let_probes_run()
  expect cluster.aborted() == [1] and cluster.latest(2) == :locked(resource(3))
}

// Jobs 0 and 1 deadlock, and job 1 is aborted. Returns all the messages that were delivered, and
// leaves in flight those that the abort sends.
fn Cluster.abort_first_run(edit self) -> List<Envelope> {
  @start(0, [lock(0), work, lock(2), unlock(2), work, lock(2)])
  @start(1, [lock(2), work, lock(0)], always_rerun)
  var delivered = List<Envelope>()
  while @aborted().is_empty() {
    if @in_flight.is_empty() {
      @fire(0)
    } else {
      delivered.push(@in_flight[0])
      @deliver(@in_flight.remove(0))
    }
  }

  delivered
}

test "an aborted job gives up its locks, pauses, and starts again from its first step" {
  var cluster = Cluster()
  _ = cluster.abort_first_run()
  cluster.settle()
  cluster.finish_work(0)
  cluster.settle()
  expect cluster.latest(0) == :finished and cluster.latest(1) == :aborted(is_final: false)

  cluster.finish_pause(1)
  cluster.settle()
  cluster.finish_work(1)
  cluster.settle()
  expect cluster.history(1).last_items(7) == [
    :aborted(is_final: false),
    :started_again(2),
    :waiting(resource(2)),
    :locked(resource(2)),
    :waiting(resource(0)),
    :locked(resource(0)),
    :finished,
  ]
}

test "a rerun doesn't inherit a lock whose release was lost" {
  var cluster = Cluster()
  _ = cluster.abort_first_run()
  cluster.in_flight.clear()
  cluster.finish_pause(1)
  cluster.settle()
  expect cluster.latest(1) == :waiting(resource(2))

  // Job 0 was ahead of the rerun in the queue.
  cluster.let_probes_run()
  expect cluster.latest(0) == :unlocked(resource(2)) and cluster.latest(1) == :locked(resource(2))
  expect cluster.aborted() == [1]
}

test "the first run's messages change nothing when they arrive again, at any point of the second" {
  var cluster = Cluster()
  left_over = cluster.abort_first_run() + cluster.in_flight
  cluster.settle()

  // The job is in its pause, asks for its first lock, holds it, or waits as it did before.
  stage = each(0..4)
  if stage >= 1 { cluster.finish_pause(1) }
  if stage >= 2 { cluster.settle() }
  if stage >= 3 { cluster.finish_work(1) }
  cluster.in_flight.clear()
  before = [cluster.latest(0), cluster.latest(1)]
  for envelope in left_over + left_over.reversed() {
    cluster.deliver(envelope)
    cluster.settle()
  }

  expect [cluster.latest(0), cluster.latest(1)] == before
  if stage >= 2 {
    cluster.start(2, [lock(2)])
    cluster.let_probes_run()
    expect cluster.latest(2) == :waiting(resource(2))
  }

  expect cluster.aborted() == [1]
}

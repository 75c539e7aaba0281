// The simulator itself. runs.tests names the tests of the hosts that run in it.
import random
import ./runs { aborted_in, happenings_in, outcome_of }
import ./script

// Runs the script until every job has ended, and returns the most entries that were ever pending.
// Those are what takes the memory.
fn largest_agenda(text: Str) -> Int {
  workload = script.parse(text)
  var simulation = Simulation(workload, 1), largest = simulation.agenda.size
  while simulation.advance(24h, (_, _) => {}) { largest = max(largest, simulation.agenda.size) }
  expect simulation.fates.all(fate => fate.has_ended())
  largest
}

fn busy_host(crash_count: Int) -> Text {
  var text = "host a\n"
  for n in 0..10_000 { text += "job j{n} on a: work 1h\n" }
  for n in 1..=crash_count { text += "crash a at {n}s for 300ms\n" }
  text
}

// Messages and events

test "a remote lock takes a round trip, and a local one no time" {
  outcome = outcome_of("""
    host a: r
    host b: s
    network: delay 10ms
    job remote on a: lock s, work 5ms
    job local on a: lock r, work 5ms
    """)
  expect outcome.fates == [:finished(25ms), :finished(5ms)]
}

test "a repeated message arrives twice" {
  outcome = outcome_of("""
    host a: r
    host b
    job j on b: lock r
    link b to a: repeat 100%
    """)

  // Each copy of the request is granted, and then the job sends its release.
  expect outcome.traffic == Traffic { sent: 4, repeated: 2 }
}

test "an event that breaks a rule ends the run" {
  workload = script.parse("host a\njob j on a")
  job = workload.job_id(0)
  var simulation = Simulation(workload, 1)
  simulation.now = 2s
  expect simulation.record(job, :aborted(is_final: true)) fails BrokenRule {
    at: 2s,
    violation: Violation { job, rule: :abort_on_cycle },
  }
}

// Crashes

test "overlapping crashes are one outage, which restarts work and holds back new jobs" {
  outcome = outcome_of("""
    host a
    job busy on a: work 2s
    job late on a at 1500ms
    crash a at 1s for 2s
    crash a at 2s for 3s
    """)
  expect outcome.fates == [:finished(7s), :finished(5s)]
}

test "crashes that overlap or touch are told as one outage" {
  second = each("crash a at 2s for 2s", "crash a at 3s for 1s")
  happenings = happenings_in("host a\njob j on a at 9s\ncrash a at 1s for 2s\n{second}")
  expect happenings.filter(((_, happening)) => happening is not :job(_, _))
    == [(1s, :crashed(0)), (4s, :restarted(0))]
}

test "a work timer from before a short crash doesn't fire" {
  expect outcome_of("host a\njob j on a: work 2s\ncrash a at 1s for 0s").fates == [:finished(3s)]
}

test "a host that never returns keeps its locks, and nobody is aborted for it" {
  outcome = outcome_of("""
    host a: r
    host b
    job holder on b: lock r, work 2s
    job waiter on a at 1s: lock r
    job never on b at 3s
    crash b at 1s
    """)
  expect outcome.fates is [:working, :waiting(edge), :not_started] and edge.holder?.number == 0
  expect outcome.hosts_down == [1]
}

test "a message to a host that's down is dropped uncounted, and sent again at the chosen retry" {
  outcome = outcome_of("""
    host a: r
    host b
    job j on b: lock r
    crash a for 1s
    retry 700ms
    """)
  expect outcome.fates == [:finished(1402ms)]
  expect outcome.traffic.lost == 0
}

test "jobs that came due during an outage start oldest first, and do all of their work" {
  outcome = outcome_of("""
    host a: r
    job second on a at 2s: lock r, work 1s
    job first on a at 1s: lock r, work 1s
    job third on a at 3s: lock r, work 1s
    job slow on a at 4s: work 1s, work 1s
    crash a for 5s
    """)
  expect outcome.fates == [:finished(6s), :finished(7s), :finished(8s), :finished(7s)]
}

test "a job that's held back by a crash keeps its age" {
  // The older job starts after the younger one.
  outcome = outcome_of("""
    host a: r
    host b: s
    job old on a: lock r, work 1s, lock s
    job young on b at 1ms: lock s, work 2s, lock r
    crash a for 500ms
    """)
  expect aborted_in(outcome) == [1]
}

// The time limit

test "a run with nothing left to happen isn't said to be cut off" {
  outcome = outcome_of("host a\njob j on a at 1s\ncrash a")
  expect outcome.fates == [:not_started] and outcome.cut_off is none
}

// These jobs lock nothing, so all that really happens is told.
test "a run is said to be cut off just if more would happen with more time" {
  jobs = each("job j on a: work 9s", "job j on a at 4s", "job j on a: work 9s\njob k on b at 4s")
  first = each("", "crash a at 1s", "crash a at 1s for 0s", "crash a at 1s for 4s", "crash a at 3s")
  second = "crash {each("a", "b")} at {each(2..=6)}s {each("", "for 1s", "for 20s")}"
  text = "host a\nhost b\n{jobs}\n{first}\n{second}"
  outcome = run(script.parse(text), 1, 3s, (_, _) => {})
  expect (outcome.cut_off is not none) == happenings_in(text).any(((at, _)) => at >= 3s)
}

test "a message that's still on its way counts, unless its host is down for good" {
  text = "host a: r\nhost b\njob j on b: lock r\nnetwork: delay 2h\ncrash b at 1ms\n"
  expect outcome_of(text).cut_off == 1h
  expect outcome_of(text + "crash a at 1s").cut_off is none
}

// Memory

test "a busy host's many crashes take no more room than one" {
  expect largest_agenda(busy_host(50)) <= 2 * largest_agenda(busy_host(1))
}

test "the room that a run takes is set by its script, and not by what has happened" (seed: u64) {
  var rng = random.new(seed), text = "rerun: after 1h\n"
  (host_count, pair_count, crash_count) = (rng.between(1, 4), rng.below(100), rng.below(200))
  for host in 0..host_count { text += "host h{host}\n" }

  // Each pair of jobs either works for long, or deadlocks and has a long pause.
  for n in 0..pair_count {
    host = rng.below(host_count)
    work = if rng.chance(0.5) { "work 1h" } else { "work {rng.below(2000)}ms" }
    text += "host store{n}: x{n}, y{n}\n"
    text += "job old{n} on h{host}: lock x{n}, {work}, lock y{n}\n"
    text += "job young{n} on h{host}: lock y{n}, {work}, lock x{n}\n"
  }

  for _ in 0..crash_count {
    text += "crash h{rng.below(host_count)} at {rng.below(100_000)}ms for {rng.below(500)}ms\n"
  }

  expect largest_agenda(text) <= 6 * text.lines().size
}

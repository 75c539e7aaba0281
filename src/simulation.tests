import random { Rng }
import ./network { Condition, Period }
import ./report
import ./script
import ./workloads { PlannedJob }

fn outcome_of(text: Str, seed: u64 = 1) -> Outcome {
  run(script.parse(text), seed, 1h, (_, _) => {})
}

fn aborted_in(outcome: Outcome) -> List<Int> {
  var numbers = List<Int>()
  for number, fate in outcome.fates {
    if fate is :aborted(_) { numbers.push(number) }
  }

  numbers
}

test "a remote lock takes a round trip, and a local one no time" {
  outcome = outcome_of("""
    host a: r
    host b: s
    network: delay 10ms
    job remote on a: lock s, work 5ms
    job local on a: lock r, work 5ms
    """)
  expect outcome.fates == [:finished(25ms), :finished(5ms)]
}

test "overlapping crashes are one outage, which restarts work and holds back new jobs" {
  outcome = outcome_of("""
    host a
    job busy on a: work 2s
    job late on a at 1500ms
    crash a at 1s for 2s
    crash a at 2s for 3s
    """)
  expect outcome.fates == [:finished(7s), :finished(5s)]
}

test "a work timer from before a short crash doesn't fire" {
  expect outcome_of("host a\njob j on a: work 2s\ncrash a at 1s for 0s").fates == [:finished(3s)]
}

test "a host that never returns keeps its locks, and nobody is aborted for it" {
  outcome = outcome_of("""
    host a: r
    host b
    job holder on b: lock r, work 2s
    job waiter on a at 1s: lock r
    job never on b at 3s
    crash b at 1s
    """)
  expect outcome.fates is [:working, :waiting(edge), :not_started] and edge.holder?.number == 0
  expect outcome.hosts_down == [1]
}

fn happenings_in(text: Str) -> List<(Duration, Happening)> {
  var happenings = List<(Duration, Happening)>()
  _ = run(script.parse(text), 1, 1h, (at, happening) => happenings.push((at, happening)))
  happenings
}

test "crashes that overlap or touch are told as one outage" {
  second = each("crash a at 2s for 2s", "crash a at 3s for 1s")
  happenings = happenings_in("host a\njob j on a at 9s\ncrash a at 1s for 2s\n{second}")
  expect happenings.filter(((_, happening)) => happening is not :job(_, _))
    == [(1s, :crashed(0)), (4s, :restarted(0))]
}

test "a message to a host that's down is dropped uncounted, and sent again at the chosen retry" {
  outcome = outcome_of("""
    host a: r
    host b
    job j on b: lock r
    crash a for 1s
    retry 700ms
    """)
  expect outcome.fates == [:finished(1402ms)]
  expect outcome.traffic.lost == 0
}

test "jobs that came due during an outage start oldest first, and do all of their work" {
  outcome = outcome_of("""
    host a: r
    job second on a at 2s: lock r, work 1s
    job first on a at 1s: lock r, work 1s
    job third on a at 3s: lock r, work 1s
    job slow on a at 4s: work 1s, work 1s
    crash a for 5s
    """)
  expect outcome.fates == [:finished(6s), :finished(7s), :finished(8s), :finished(7s)]
}

test "a job that's held back by a crash keeps its age" {
  // The older job starts after the younger one.
  outcome = outcome_of("""
    host a: r
    host b: s
    job old on a: lock r, work 1s, lock s
    job young on b at 1ms: lock s, work 2s, lock r
    crash a for 500ms
    """)
  expect aborted_in(outcome) == [1]
}

test "a repeated message arrives twice" {
  outcome = outcome_of("""
    host a: r
    host b
    job j on b: lock r
    link b to a: repeat 100%
    """)

  // Each copy of the request is granted, and then the job sends its release.
  expect outcome.traffic == Traffic { sent: 4, repeated: 2 }
}

test "a run with nothing left to happen isn't said to be cut off" {
  outcome = outcome_of("host a\njob j on a at 1s\ncrash a")
  expect outcome.fates == [:not_started] and outcome.cut_off is none
}

// These jobs lock nothing, so all that really happens is told.
test "a run is said to be cut off just if more would happen with more time" {
  jobs = each("job j on a: work 9s", "job j on a at 4s", "job j on a: work 9s\njob k on b at 4s")
  first = each("", "crash a at 1s", "crash a at 1s for 0s", "crash a at 1s for 4s", "crash a at 3s")
  second = "crash {each("a", "b")} at {each(2..=6)}s {each("", "for 1s", "for 20s")}"
  text = "host a\nhost b\n{jobs}\n{first}\n{second}"
  outcome = run(script.parse(text), 1, 3s, (_, _) => {})
  expect (outcome.cut_off is not none) == happenings_in(text).any(((at, _)) => at >= 3s)
}

test "a message that's still on its way counts, unless its host is down for good" {
  text = "host a: r\nhost b\njob j on b: lock r\nnetwork: delay 2h\ncrash b at 1ms\n"
  expect outcome_of(text).cut_off == 1h
  expect outcome_of(text + "crash a at 1s").cut_off is none
}

test "an event that breaks a rule ends the run" {
  workload = script.parse("host a\njob j on a")
  job = workload.job_id(0)
  var simulation = Simulation(workload, 1)
  simulation.now = 2s
  expect simulation.record(job, :aborted(is_final: true)) fails BrokenRule {
    at: 2s,
    violation: Violation { job, rule: :abort_on_cycle },
  }
}

// The first `size` jobs form a cycle, and as many younger ones queue behind it.
fn ring(size: Int, faults: Str) -> Text {
  var text = ""
  for n in 0..size { text += "host h{n}: r{n}\n" }
  for n in 0..size {
    text += "job j{n} on h{n}: lock r{n}, work 1s, lock r{(n + 1) % size}\n"
  }

  for n in 0..size {
    text += "job queued{n} on h{(n + 1) % size} at 1ms: lock r{n}\n"
  }

  text + faults
}

type RingSize = Int where 2 <= it <= 8
data Outage { host: u8, start_ms: u16, length_ms: u16 }

test "a cycle loses its youngest job and no other, whatever fails" (
  size: RingSize,
  outages: List<Outage>,
  seed: u64,
) {
  // The crashes come after the first locks, or a queued job could take one and prevent the cycle.
  var faults = "network: loss 30%, repeat 30%, delay 0ms..400ms\n"
  for outage in outages {
    faults += "crash h{outage.host % size} at {1 + outage.start_ms % 4000}ms for {outage.length_ms}ms\n"
  }

  outcome = outcome_of(ring(size, faults), seed)
  expect aborted_in(outcome) == [size - 1]
  expect outcome.fates.count(fate => fate is :finished(_)) == 2 * size - 1
  expect outcome == outcome_of(ring(size, faults), seed)
}

test "a long cycle is found though most messages are lost" {
  expect aborted_in(outcome_of(ring(30, "network: loss 70%"))) == [29]
}

test "a cycle outlasts a partition, and is broken once it heals" {
  outcome = outcome_of(ring(2, "link h0 to h1 at 1s for 1m: loss 100%"))
  expect outcome.fates[1] is :aborted(at) and 61s <= at < 62s
}

test "a victim's probes die out even if its host can't be asked about them" {
  faults = each(
    "crash d at 110ms",
    "link b to d: loss 100%\nlink c to d: loss 100%",
    "network at 105ms for 2s: loss 100%\ncrash d at 110ms for 3s",
  )

  // Job 0 begins a new wait 5s after the abort, and passes on any probe that's still being sent.
  happenings = happenings_in("""
    host a: w, x
    host b: y
    host c: z
    host d: v
    job j0 on a: lock x, work 10ms, lock v, work 5s, lock w
    job j1 on b: lock y, work 10ms, lock x
    job j2 on c: lock z, work 10ms, lock y
    job j3 on d: lock v, work 20ms, lock z
    job keeper on a at 1s: lock w, work 1m
    {faults}
    """)
  victim = JobId { number: 3, host: 3 }
  expect happenings.has((104ms, :job(victim, :aborted(is_final: true))))
  late_origins = happenings.filter_map(((at, happening)) => {
    if at > 5s and happening is :job(_, :relayed_probe(origin)) { origin.number } else { none }
  })

  expect late_origins.sorted() == [1, 2]
}

// Job 1 is aborted `times` times, if it's run again that often and within ten seconds.
fn repeated_deadlock(times: Int, lines: Str) -> Text {
  """
    host a: x, y
    job old on a: lock x{", work 10s, lock y, unlock y".repeat(times)}
    job young on a: lock y, lock x
    {lines}
    """
}

// The time from each abort to the start of the next run.
fn pauses_in(text: Str) -> List<Duration> {
  var pauses = List<Duration>(), aborted_at = 0s
  for (at, happening) in happenings_in(text) {
    if happening is :job(_, :aborted(_)) { aborted_at = at }
    if happening is :job(_, :started_again(_)) { pauses.push(at - aborted_at) }
  }

  pauses
}

fn five_pauses(lines: Str) -> List<Duration> { pauses_in(repeated_deadlock(5, lines)) }

test five_pauses {
  "rerun: after 1s"                                         => [1s, 1s, 1s, 1s, 1s]
  "rerun: after 1s, double up to 5s"                        => [1s, 2s, 4s, 5s, 5s]
  "rerun: after 0ms, double up to 5s"                       => [0s, 0s, 0s, 0s, 0s]
  "rerun: after 1s, double up to 5s\nrerun young: after 2s" => [2s, 2s, 2s, 2s, 2s]
  "rerun: after 1s, limit 0"                                => []
  "rerun: after 1s, limit 3"                                => [1s, 1s, 1s]
  "rerun: after 1s, limit 99999999999999999999"             => [1s, 1s, 1s, 1s, 1s]
  "rerun: after 1s, limit 1\nrerun young: after 2s"         => [2s, 2s, 2s, 2s, 2s]
  // The second pause begins at 20s, and again at 21.5s. The crash doesn't double it.
  "rerun: after 1s, double up to 9s\ncrash a at 21s for 500ms" => [1s, 3500ms, 4s, 8s, 9s]
}

test "a pause stays at its longest, however often it's doubled" {
  pauses = pauses_in(repeated_deadlock(100, "rerun: after 1ms, double up to 1s"))
  expect pauses[10..] == List.filled(90, 1s)
}

// Jobs that lock a few resources in any order, with crashes and partitions that all come to an end.
fn random_script(edit rng: Rng) -> Text {
  var text = "host h0: r0, r3\nhost h1: r1, r4\nhost h2: r2\nretry {rng.between(20, 300)}ms\n"
  text += "network: loss {rng.below(60)}%, repeat {rng.below(60)}%, delay 0ms..{rng.below(300)}ms\n"
  for number in 0..rng.between(2, 8) {
    var resources: List<Int> = [0, 1, 2, 3, 4], steps = List<Text>()
    rng.shuffle(edit resources)
    for resource in resources[..rng.between(1, 5)] {
      steps.push("lock r{resource}, work {rng.below(200)}ms")
      if rng.chance(0.2) { steps.push("unlock r{resource}") }
    }

    text += "job j{number} on h{rng.below(3)} at {rng.below(4) * 50}ms: {steps.join(", ")}\n"
  }

  for _ in 0..rng.below(6) {
    host = rng.below(3)
    period = "at {rng.below(30) * 100}ms for {rng.below(20) * 100}ms"
    text += if rng.chance(0.5) {
      "crash h{host} {period}\n"
    } else {
      "link h{host} to h{(host + rng.between(1, 2)) % 3} {period}: loss 100%\n"
    }
  }

  text
}

// Returns how many jobs were aborted.
fn run_random_script(edit rng: Rng) -> Size {
  text = random_script(edit rng)
  seed = u64(rng.below(1000))
  outcome = outcome_of(text, seed)
  expect outcome.fates.all(fate => fate.has_ended())
  expect outcome == outcome_of(text, seed)

  // Each abort is explained by a closed cycle of the victim and older jobs.
  expect outcome.aborts.map(abort => Int(abort.victim.number)).sorted() == aborted_in(outcome)
  for abort in outcome.aborts {
    (number, cycle) = (abort.victim.number, abort.cycle)
    expect cycle[0].waiter.number == number and cycle[1..].all(edge => edge.waiter.number < number)
    for at, edge in cycle { expect edge.holder == cycle[(at + 1) % cycle.size].waiter }
  }

  aborted_in(outcome).size
}

test "once the faults allow it, every job of any script ends" (seed: u64) {
  var rng = random.new(seed)
  _ = run_random_script(edit rng)
}

test "the same holds over many fixed scripts, which have plenty of cycles" {
  set_time_limit(120s)
  var rng = random.new(1), aborted = 0
  for _ in 0..2000 { aborted += run_random_script(edit rng) }
  expect aborted > 1000
}

// A rerun line, as it's written.
data RerunLine { after_ms: Int, longest_ms: Int?, limit: Int? }

fn random_rerun_line(edit rng: Rng) -> RerunLine {
  after_ms = rng.below(4) * 50
  RerunLine {
    after_ms,
    longest_ms: if rng.chance(0.5) { after_ms + rng.below(1000) } else { none },
    limit: if rng.chance(0.3) { rng.below(3) } else { none },
  }
}

fn RerunLine.items(self) -> Text {
  var items = "after {@after_ms}ms"
  if @longest_ms is some(ms) { items += ", double up to {ms}ms" }
  if @limit is some(limit) { items += ", limit {limit}" }
  items
}

fn RerunLine.pause_after(self, run: Int) -> Duration {
  longest_ms = @longest_ms else return Duration.from_ms(@after_ms)
  Duration.from_ms(min(@after_ms * 2.pow(run - 1), longest_ms))
}

// What a job reports of its steps, in a run that isn't aborted.
fn whole_run(job: PlannedJob) -> List<Event> {
  var events = List<Event>()
  for step in job.steps {
    match step {
      :lock(resource) => events += [:waiting(resource), :locked(resource)]
      :unlock(resource) => events.push(:unlocked(resource))
      :work(_) => {}
    }
  }

  events + [:finished]
}

// Follows one job through all its runs, and returns how many it had and how the last one ended.
fn follow(
  id: JobId,
  job: PlannedJob,
  line: RerunLine,
  happenings: [(Duration, Happening)],
) -> (Int, Fate) {
  var run = 1, events = List<Event>(), pause_began: Duration? = none, fate: Fate? = none
  for (at, happening) in happenings {
    if happening == :restarted(id.host) and pause_began is not none { pause_began = at }
    :job(actor, event) = happening else continue
    if actor != id or event is :ignored_stale_probe { continue }

    expect fate is none and (pause_began is not none) == (event is :started_again(_))
    match event {
      :started_again(number) => {
        expect number == run + 1 and pause_began == at - line.pause_after(run)
        run += 1
        events.clear()
        pause_began = none
      }
      :aborted(is_final) => {
        expect events == whole_run(job).first_items(events.size)
        expect is_final == (line.limit == run - 1)
        if is_final { fate = :aborted(at) } else { pause_began = at }
      }
      :finished => {
        expect events + [event] == whole_run(job)
        fate = :finished(at)
      }
      :waiting(_) | :locked(_) | :unlocked(_) => events.push(event)
      :started | :relayed_probe(_) | :suspected_cycle | :ignored_stale_probe => {}
    }
  }

  (run, fate else panic("the job never ended"))
}

// Returns how many reruns there were.
fn run_random_script_with_reruns(edit rng: Rng) -> Int {
  (general, own) = (random_rerun_line(edit rng), random_rerun_line(edit rng))
  text = "rerun: {general.items()}\n{random_script(edit rng)}rerun j1: {own.items()}"
  workload = script.parse(text)
  seed = u64(rng.below(1000))
  var happenings = List<(Duration, Happening)>()
  outcome = run(workload, seed, 1h, (at, happening) => happenings.push((at, happening)))
  expect outcome == outcome_of(text, seed)

  for number, job in workload.jobs {
    line = if job.name == "j1" { own } else { general }
    expect (outcome.reruns[number] + 1, outcome.fates[number])
      == follow(workload.job_id(number), job, line, happenings)
  }

  expect outcome.aborts.size == outcome.reruns.sum() + aborted_in(outcome).size
  outcome.reruns.sum()
}

test "a job is run again just as its line says, until it finishes or meets its limit" (seed: u64) {
  var rng = random.new(seed)
  _ = run_random_script_with_reruns(edit rng)
}

test "the same holds over many fixed scripts, which have plenty of reruns" {
  set_time_limit(120s)
  var rng = random.new(1), reruns = 0
  for _ in 0..2000 { reruns += run_random_script_with_reruns(edit rng) }
  expect reruns > 2000
}

// Returns the names of some of the script's jobs, and the script with lines that protect them.
fn protect_at_random(edit rng: Rng, text: Str) -> (List<Text>, Text) {
  var names = List<Text>()
  for job in script.parse(text).jobs {
    if rng.chance(0.5) { names.push(job.name) }
  }

  rng.shuffle(edit names)
  (names, text + names.map(name => "protect {name}\n").join(""))
}

test "in any script, each victim is the one that the protect lines call for, and every job ends" {
  set_time_limit(120s)
  rerun_line = each("", "rerun: after 50ms\n")
  var rng = random.new(1), passed_over = 0, all_protected = 0
  for _ in 0..1000 {
    (names, text) = protect_at_random(edit rng, random_script(edit rng) + rerun_line)
    workload = script.parse(text)
    outcome = outcome_of(text, u64(rng.below(1000)))
    expect outcome.fates.all(fate => fate.has_ended())
    expect rerun_line == "" or aborted_in(outcome) == []

    for abort in outcome.aborts {
      members = abort.cycle.map(edge => edge.waiter.number)
      unprotected = members.filter(number => not names.has(workload.jobs[number].name))
      expect abort.victim.number == (unprotected.max() else members.max())
      if abort.victim.number != members.max() { passed_over += 1 }
      if unprotected.is_empty() { all_protected += 1 }
    }
  }

  expect passed_over > 100 and all_protected > 100
}

// The trace without the probes.
fn trace_before(end: Duration, text: Str) -> Text {
  workload = script.parse(text)
  var lines = ""
  for (at, happening) in happenings_in(text) {
    if at >= end { break }
    if happening is :job(_, :relayed_probe(_) | :suspected_cycle | :ignored_stale_probe) {
      continue
    }

    lines += report.trace_line(workload, at, happening)
  }

  lines
}

test "until a job is aborted, protection changes no start and no lock's turn" {
  set_time_limit(120s)
  var rng = random.new(1)
  for _ in 0..1000 {
    // Protection changes how far probes go, so random faults would fall on other messages.
    text = random_script(edit rng) + "network: loss 0%, repeat 0%, delay 5ms\n"
    (_, with_protection) = protect_at_random(edit rng, text)

    // Another victim may find the cycle sooner or later, by its own host's retries.
    aborts = outcome_of(text).aborts + outcome_of(with_protection).aborts
    end = aborts.map(abort => abort.at).min() else 1h
    expect trace_before(end, with_protection) == trace_before(end, text)
  }
}

// Runs the script until every job has ended, and returns the most entries that were ever pending.
// Those are what takes the memory.
fn largest_agenda(text: Str) -> Int {
  workload = script.parse(text)
  var simulation = Simulation(workload, 1), largest = simulation.agenda.size
  while simulation.advance(24h, (_, _) => {}) { largest = max(largest, simulation.agenda.size) }
  expect simulation.fates.all(fate => fate.has_ended())
  largest
}

fn busy_host(crash_count: Int) -> Text {
  var text = "host a\n"
  for n in 0..10_000 { text += "job j{n} on a: work 1h\n" }
  for n in 1..=crash_count { text += "crash a at {n}s for 300ms\n" }
  text
}

test "a busy host's many crashes take no more room than one" {
  expect largest_agenda(busy_host(50)) <= 2 * largest_agenda(busy_host(1))
}

test "the room that a run takes is set by its script, and not by what has happened" (seed: u64) {
  var rng = random.new(seed), text = "rerun: after 1h\n"
  (host_count, pair_count, crash_count) = (rng.between(1, 4), rng.below(100), rng.below(200))
  for host in 0..host_count { text += "host h{host}\n" }

  // Each pair of jobs either works for long, or deadlocks and has a long pause.
  for n in 0..pair_count {
    host = rng.below(host_count)
    work = if rng.chance(0.5) { "work 1h" } else { "work {rng.below(2000)}ms" }
    text += "host store{n}: x{n}, y{n}\n"
    text += "job old{n} on h{host}: lock x{n}, {work}, lock y{n}\n"
    text += "job young{n} on h{host}: lock y{n}, {work}, lock x{n}\n"
  }

  for _ in 0..crash_count {
    text += "crash h{rng.below(host_count)} at {rng.below(100_000)}ms for {rng.below(500)}ms\n"
  }

  expect largest_agenda(text) <= 6 * text.lines().size
}

test "protection doesn't move a job ahead of one whose work began again at the same time" {
  outcome = outcome_of("""
    host a: x, y, z
    job old on a: lock x, lock y, unlock x, unlock y, work 5s
    job first on a: work 1s, lock z, work 1s
    job young on a: lock y, lock x, unlock x, unlock y, work 1s, lock z, work 1s
    crash a at 500ms for 500ms
    rerun: after 0ms
    {each("", "protect young")}
    """)
  expect outcome.fates[1..] == [:finished(3s), :finished(4s)]
}

// From 1s on and for an hour, only one direction of the link between a and b works at a time.
fn link_that_takes_turns() -> Text {
  var text = ""
  for at in 1..3600 by 20 {
    text += "link a to b at {at}s for 10s: loss 100%\nlink b to a at {at + 10}s for 10s: loss 100%\n"
  }

  text
}

test "a cycle is broken though its link's directions take turns" {
  outcome = outcome_of("""
    host a
    host b: x, y
    job old on a: lock x, work 1s, lock y
    job young on a: lock y, work 1s, lock x
    {link_that_takes_turns()}
    """)
  expect outcome.fates is [:finished(at), :aborted(_)] and at < 5m
}

test "a free lock is granted though its link's directions take turns" {
  outcome = outcome_of("host a\nhost b: y\njob j on a at 2s: lock y\n{link_that_takes_turns()}")
  expect outcome.fates is [:finished(at)] and at < 22s
}

test "an aborted job's next run finishes though its link's directions take turns" {
  outcome = outcome_of("""
    host a: x
    host b: y
    job old on a: lock x, work 1s, lock y
    job young on b: lock y, work 1s, lock x
    rerun: after 0ms
    {link_that_takes_turns()}
    """)
  expect outcome.fates.all(fate => fate is :finished(at) and at < 5m)
}

test "an ended wait's probe dies out though its link's directions take turns" {
  // The victim's recall is lost on its way to b. Later, `old` passes on what `mid` still sends.
  happenings = happenings_in("""
    host a: y, z
    host b: w, x
    job keeper on b: lock w, work 10m
    job old on b: lock x, work 10ms, lock z, work 2m, lock w
    job mid on b: lock y, work 10ms, lock x
    job young on a: lock z, work 10ms, lock y
    link a to b at 104ms for 1s: loss 100%
    {link_that_takes_turns()}
    """)
  expect happenings.any(((at, happening)) => at < 1s and happening is :job(_, :aborted(_)))
  late_origins = happenings.filter_map(((at, happening)) => {
    if at > 2m and happening is :job(_, :relayed_probe(origin)) { origin.number } else { none }
  })

  expect late_origins == [2]
}

// Lets each direction of each link work for a few retries in every round, and never two at once.
// The script's own faults still apply during a spell. Returns when the last round begins.
fn take_turns(edit rng: Rng, edit workload: Workload, round_count: Size) -> Duration {
  var links = List<(HostId, HostId)>()
  for from in 0..workload.hosts.size {
    for to in 0..workload.hosts.size {
      if from != to { links.push((from, to)) }
    }
  }

  spell = workload.retry_period * rng.between(3, 6)
  gap = workload.retry_period * if rng.chance(0.5) { 0 } else { rng.below(15) }
  is_regular = rng.chance(0.5)
  var now = 0s, silent_since = Map.of(links, link => (link, 0s))
  for round in 0..round_count {
    if round == 0 or not is_regular { rng.shuffle(edit links) }
    for link in links {
      period = Period { start: silent_since[link], end: now }
      workload.conditions.push(Condition { link, period, faults: [:loss(100.0)] })
      silent_since[link] = now + spell
      now += spell + gap
    }
  }

  now - (spell + gap) * links.size
}

test "every job of any script ends, though no two directions ever work at once" {
  set_time_limit(120s)
  rerun_line = each("", "rerun: after 50ms\n")
  faults = each("", "network: loss 0%, repeat 0%, delay 1ms\n")
  var rng = random.new(1), aborts = 0
  for _ in 0..100 {
    (_, text) = protect_at_random(edit rng, random_script(edit rng) + rerun_line + faults)
    var workload = script.parse(text)
    end = take_turns(edit rng, edit workload, 1000)
    outcome = run(workload, u64(rng.below(1000)), end, (_, _) => {})
    expect outcome.fates.all(fate => fate.has_ended())
    expect rerun_line == "" or aborted_in(outcome) == []
    aborts += outcome.aborts.size
  }

  expect aborts > 50
}

test "a cycle among any number of hosts loses just its youngest job, though they're heard in turns" (
  size: RingSize,
  seed: u64,
) {
  // No job is on the host of a resource that it holds or wants, unless there are only two hosts.
  var rng = random.new(seed), text = ""
  for n in 0..size { text += "host h{n}: r{n}\n" }
  var workload = script.parse(text)
  end = take_turns(edit rng, edit workload, 100)

  // By the tenth round, each job has its first lock.
  for n in 0..size {
    text += "job j{n} on h{(n + 2) % size}: lock r{n}, work {(end / 10).ms()}ms, lock r{(n + 1) % size}\n"
  }

  workload.jobs = script.parse(text).jobs
  outcome = run(workload, seed, end, (_, _) => {})
  expect aborted_in(outcome) == [size - 1] and outcome.fates.all(fate => fate.has_ended())
}

test "a reply waits for its link's turn, however long that takes and though its host crashes" {
  outcome = outcome_of("""
    host a
    host b: x
    job j on a: lock x
    network: loss 100%
    link a to b for 300ms: loss 0%
    link b to a at 50m for 300ms: loss 0%
    {each("", "crash b at 300ms for 1m")}
    """)
  expect outcome.fates is [:finished(at)] and 50m < at < 50m + 300ms
}

test "echoes stop once one arrives" {
  // The ten grants that answer the job's requests are lost, and so is its request at 1s.
  outcome = outcome_of("""
    host a
    host b: x
    job j on a: lock x, work 50m
    link b to a for 1s: loss 100%
    link a to b at 1s for 1ms: loss 100%
    """)
  expect outcome.fates is [:finished(_)] and outcome.traffic.sent < 30
}

test "releases don't pile up while a link's directions take turns" {
  var text = "host a\nhost b: x\n{link_that_takes_turns()}"
  for n in 0..50 { text += "job j{n} on a at {n}m: lock x\n" }
  outcome = outcome_of(text)

  // That's two for each retry. If no release were ever acknowledged, it would be about forty.
  expect outcome.fates.all(fate => fate is :finished(_)) and outcome.traffic.sent < 60_000
}

// Links whose directions work in turns, which is what echoes are for.
import random { Rng }
import ./ids { HostId }
import ./network { Condition, Period }
import ./runs {
  RingSize, aborted_in, happenings_in, outcome_of, probe_origins_after, protect_at_random,
  random_script,
}
import ./script
import ./simulation { run }
import ./workloads { Workload }

// From 1s on and for an hour, only one direction of the link between a and b works at a time.
fn link_that_takes_turns() -> Text {
  var text = ""
  for at in 1..3600 by 20 {
    text += "link a to b at {at}s for 10s: loss 100%\nlink b to a at {at + 10}s for 10s: loss 100%\n"
  }

  text
}

// Lets each direction of each link work for a few retries in every round, and never two at once.
// The script's own faults still apply during a spell. Returns when the last round begins.
fn take_turns(edit rng: Rng, edit workload: Workload, round_count: Size) -> Duration {
  var links = List<(HostId, HostId)>()
  for from in 0..workload.hosts.size {
    for to in 0..workload.hosts.size {
      if from != to { links.push((from, to)) }
    }
  }

  spell = workload.retry_period * rng.between(3, 6)
  gap = workload.retry_period * if rng.chance(0.5) { 0 } else { rng.below(15) }
  is_regular = rng.chance(0.5)
  var now = 0s, silent_since = Map.of(links, link => (link, 0s))
  for round in 0..round_count {
    if round == 0 or not is_regular { rng.shuffle(edit links) }
    for link in links {
      period = Period { start: silent_since[link], end: now }
      workload.conditions.push(Condition { link, period, faults: [:loss(100.0)] })
      silent_since[link] = now + spell
      now += spell + gap
    }
  }

  now - (spell + gap) * links.size
}

test "a free lock is granted though its link's directions take turns" {
  outcome = outcome_of("host a\nhost b: y\njob j on a at 2s: lock y\n{link_that_takes_turns()}")
  expect outcome.fates is [:finished(at)] and at < 22s
}

test "a cycle is broken though its link's directions take turns" {
  outcome = outcome_of("""
    host a
    host b: x, y
    job old on a: lock x, work 1s, lock y
    job young on a: lock y, work 1s, lock x
    {link_that_takes_turns()}
    """)
  expect outcome.fates is [:finished(at), :aborted(_)] and at < 5m
}

test "an aborted job's next run finishes though its link's directions take turns" {
  outcome = outcome_of("""
    host a: x
    host b: y
    job old on a: lock x, work 1s, lock y
    job young on b: lock y, work 1s, lock x
    rerun: after 0ms
    {link_that_takes_turns()}
    """)
  expect outcome.fates.all(fate => fate is :finished(at) and at < 5m)
}

test "an ended wait's probe dies out though its link's directions take turns" {
  // The victim's recall is lost on its way to b. Later, `old` passes on what `mid` still sends.
  happenings = happenings_in("""
    host a: y, z
    host b: w, x
    job keeper on b: lock w, work 10m
    job old on b: lock x, work 10ms, lock z, work 2m, lock w
    job mid on b: lock y, work 10ms, lock x
    job young on a: lock z, work 10ms, lock y
    link a to b at 104ms for 1s: loss 100%
    {link_that_takes_turns()}
    """)
  expect happenings.any(((at, happening)) => at < 1s and happening is :job(_, :aborted(_)))
  expect probe_origins_after(2m, happenings) == [2]
}

test "releases don't pile up while a link's directions take turns" {
  var text = "host a\nhost b: x\n{link_that_takes_turns()}"
  for n in 0..50 { text += "job j{n} on a at {n}m: lock x\n" }
  outcome = outcome_of(text)

  // That's two for each retry. If no release were ever acknowledged, it would be about forty.
  expect outcome.fates.all(fate => fate is :finished(_)) and outcome.traffic.sent < 60_000
}

test "a reply waits for its link's turn, however long that takes and though its host crashes" {
  outcome = outcome_of("""
    host a
    host b: x
    job j on a: lock x
    network: loss 100%
    link a to b for 300ms: loss 0%
    link b to a at 50m for 300ms: loss 0%
    {each("", "crash b at 300ms for 1m")}
    """)
  expect outcome.fates is [:finished(at)] and 50m < at < 50m + 300ms
}

test "echoes stop once one arrives" {
  // The ten grants that answer the job's requests are lost, and so is its request at 1s.
  outcome = outcome_of("""
    host a
    host b: x
    job j on a: lock x, work 50m
    link b to a for 1s: loss 100%
    link a to b at 1s for 1ms: loss 100%
    """)
  expect outcome.fates is [:finished(_)] and outcome.traffic.sent < 30
}

test "every job of any script ends, though no two directions ever work at once" {
  set_time_limit(120s)
  rerun_line = each("", "rerun: after 50ms\n")
  faults = each("", "network: loss 0%, repeat 0%, delay 1ms\n")
  var rng = random.new(1), aborts = 0
  for _ in 0..100 {
    (_, text) = protect_at_random(edit rng, random_script(edit rng) + rerun_line + faults)
    var workload = script.parse(text)
    end = take_turns(edit rng, edit workload, 1000)
    outcome = run(workload, u64(rng.below(1000)), end, (_, _) => {})
    expect outcome.fates.all(fate => fate.has_ended())
    expect rerun_line == "" or aborted_in(outcome) == []
    aborts += outcome.aborts.size
  }

  expect aborts > 50
}

test "a cycle among any number of hosts loses just its youngest job, though they're heard in turns" (
  size: RingSize,
  seed: u64,
) {
  // No job is on the host of a resource that it holds or wants, unless there are only two hosts.
  var rng = random.new(seed), text = ""
  for n in 0..size { text += "host h{n}: r{n}\n" }
  var workload = script.parse(text)
  end = take_turns(edit rng, edit workload, 100)

  // By the tenth round, each job has its first lock.
  for n in 0..size {
    text += "job j{n} on h{(n + 2) % size}: lock r{n}, work {(end / 10).ms()}ms, lock r{(n + 1) % size}\n"
  }

  workload.jobs = script.parse(text).jobs
  outcome = run(workload, seed, end, (_, _) => {})
  expect aborted_in(outcome) == [size - 1] and outcome.fates.all(fate => fate.has_ended())
}

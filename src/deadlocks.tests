// Cycles in the simulator: each loses its youngest job whatever fails, and its probes then die out.
import random { Rng }
import ./ids { JobId }
import ./runs {
  RingSize, aborted_in, happenings_in, outcome_of, probe_origins_after, random_script,
}

data Outage { host: u8, start_ms: u16, length_ms: u16 }

// The first `size` jobs form a cycle, and as many younger ones queue behind it.
fn ring(size: Int, faults: Str) -> Text {
  var text = ""
  for n in 0..size { text += "host h{n}: r{n}\n" }
  for n in 0..size {
    text += "job j{n} on h{n}: lock r{n}, work 1s, lock r{(n + 1) % size}\n"
  }

  for n in 0..size {
    text += "job queued{n} on h{(n + 1) % size} at 1ms: lock r{n}\n"
  }

  text + faults
}

// Returns how many jobs were aborted.
fn run_random_script(edit rng: Rng) -> Size {
  text = random_script(edit rng)
  seed = u64(rng.below(1000))
  outcome = outcome_of(text, seed)
  expect outcome.fates.all(fate => fate.has_ended())
  expect outcome == outcome_of(text, seed)

  // Each abort is explained by a closed cycle of the victim and older jobs.
  expect outcome.aborts.map(abort => Int(abort.victim.number)).sorted() == aborted_in(outcome)
  for abort in outcome.aborts {
    (number, cycle) = (abort.victim.number, abort.cycle)
    expect cycle[0].waiter.number == number and cycle[1..].all(edge => edge.waiter.number < number)
    for at, edge in cycle { expect edge.holder == cycle[(at + 1) % cycle.size].waiter }
  }

  aborted_in(outcome).size
}

test "a cycle loses its youngest job and no other, whatever fails" (
  size: RingSize,
  outages: List<Outage>,
  seed: u64,
) {
  // The crashes come after the first locks, or a queued job could take one and prevent the cycle.
  var faults = "network: loss 30%, repeat 30%, delay 0ms..400ms\n"
  for outage in outages {
    faults += "crash h{outage.host % size} at {1 + outage.start_ms % 4000}ms for {outage.length_ms}ms\n"
  }

  outcome = outcome_of(ring(size, faults), seed)
  expect aborted_in(outcome) == [size - 1]
  expect outcome.fates.count(fate => fate is :finished(_)) == 2 * size - 1
  expect outcome == outcome_of(ring(size, faults), seed)
}

test "a long cycle is found though most messages are lost" {
  expect aborted_in(outcome_of(ring(30, "network: loss 70%"))) == [29]
}

test "a cycle outlasts a partition, and is broken once it heals" {
  outcome = outcome_of(ring(2, "link h0 to h1 at 1s for 1m: loss 100%"))
  expect outcome.fates[1] is :aborted(at) and 61s <= at < 62s
}

test "a victim's probes die out even if its host can't be asked about them" {
  faults = each(
    "crash d at 110ms",
    "link b to d: loss 100%\nlink c to d: loss 100%",
    "network at 105ms for 2s: loss 100%\ncrash d at 110ms for 3s",
  )

  // Job 0 begins a new wait 5s after the abort, and passes on any probe that's still being sent.
  happenings = happenings_in("""
    host a: w, x
    host b: y
    host c: z
    host d: v
    job j0 on a: lock x, work 10ms, lock v, work 5s, lock w
    job j1 on b: lock y, work 10ms, lock x
    job j2 on c: lock z, work 10ms, lock y
    job j3 on d: lock v, work 20ms, lock z
    job keeper on a at 1s: lock w, work 1m
    {faults}
    """)
  victim = JobId { number: 3, host: 3 }
  expect happenings.has((104ms, :job(victim, :aborted(is_final: true))))
  expect probe_origins_after(5s, happenings).sorted() == [1, 2]
}

test "once the faults allow it, every job of any script ends" (seed: u64) {
  var rng = random.new(seed)
  _ = run_random_script(edit rng)
}

test "every job of 2,000 fixed scripts ends, and each of their many aborts has its cycle" {
  set_time_limit(120s)
  var rng = random.new(1), aborted = 0
  for _ in 0..2000 { aborted += run_random_script(edit rng) }
  expect aborted > 1000
}

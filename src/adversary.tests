// Runs random jobs against a network that's crueler than the simulator's: any message may be lost,
// repeated, or kept back for any length of time, and any host may crash between any two inputs.
import random { Rng }
import ./cluster { Cluster, always_rerun, host_count, lock, unlock, work }
import ./ids { HostId, JobId }
import ./jobs { Step }
import ./messages { Envelope, Message }
import ./observer { Observer }
import ./reruns { Rerun }

// Locks, unlocks and works at random, with so few resources that jobs often deadlock.
fn random_steps(edit rng: Rng, resource_count: Size) -> List<Step> {
  var steps = List<Step>(), held = Set<Size>()
  for _ in 0..rng.between(2, 12) {
    number = rng.below(resource_count)
    if held.add(number) {
      steps.push(lock(number))
    } else if rng.chance(0.5) {
      held.swap_remove(number)
      steps.push(unlock(number))
    }

    if rng.chance(0.3) { steps.push(work) }
  }

  steps
}

// A false cycle is likeliest when a job stays in one wait, and its probes linger, while the jobs
// ahead of it move on. So the adversary picks on the youngest job's grants and probes.
fn is_picked_on(message: Message, youngest: Size) -> Bool {
  match message {
    :grant(request) => request.job.number == youngest
    :probe_holder(_, probe) => probe.origin.job.number == youngest
    else => false
  }
}

fn after_adversary(
  edit rng: Rng,
  job_count: Size,
  moves: Size,
  rerun: Rerun?,
  protected_jobs: [Size],
) -> Cluster {
  resource_count = rng.between(2, 7)
  var cluster = Cluster(protected_jobs), kept_back = List<Envelope>()
  for host in 0..host_count { cluster.advance_clock(host, rng.below(500)) }
  for number in 0..job_count {
    cluster.start(number, random_steps(edit rng, resource_count), rerun)
  }

  for _ in 0..moves {
    if rng.chance(0.01) { cluster.crash_and_restart(rng.below(host_count)) }
    if rng.chance(0.1) and rng.choice(kept_back) is some(envelope) { cluster.deliver(envelope) }
    if cluster.in_flight.is_empty() or rng.chance(0.03) {
      if cluster.timers.is_empty() { break }
      cluster.fire(rng.below(cluster.timers.size))
      continue
    }

    envelope = cluster.in_flight.swap_remove(rng.below(cluster.in_flight.size))

    // Any message of one run may turn up again in a later one.
    if rerun is not none { kept_back.push(envelope) }
    if is_picked_on(envelope.message, job_count - 1) {
      if envelope.message is :probe_holder(_, _) { kept_back.push(envelope) }
      if rng.chance(0.2) { cluster.deliver(envelope) }
    } else {
      if rng.chance(0.05) { kept_back.push(envelope) }
      if rng.chance(0.8) { cluster.deliver(envelope) }
    }
  }

  cluster
}

// Returns how many aborts there were. If jobs are run again, it has to be without a limit.
fn run_against_adversary(edit rng: Rng, rerun: Rerun? = none, protected_jobs: [Size] = []) -> Size {
  job_count = rng.between(2, 7)
  var cluster = after_adversary(edit rng, job_count, 1500, rerun, protected_jobs)

  // Once the network behaves, every job has to end, and the hosts have to fall quiet.
  for _ in 0..1000 {
    cluster.settle()
    if not cluster.timers.is_empty() { cluster.fire(0) }
  }

  expect cluster.in_flight.is_empty() and cluster.timers.is_empty()
  final_aborts = if rerun is none { cluster.aborted().size } else { 0 }
  expect cluster.events.count(((_, event)) => event is :finished) + final_aborts == job_count

  var observer = Observer()
  for (id, event) in cluster.events { expect observer.see(id, event) succeeds }
  cluster.aborted().size
}

test "whatever the network does, each abort is fair and every job ends" (seed: u64) {
  var rng = random.new(seed)
  _ = run_against_adversary(edit rng)
}

test "in 10,000 fixed runs with plenty of cycles, each abort is fair and every job ends" {
  set_time_limit(120s)
  var rng = random.new(1), aborted = 0
  for _ in 0..10_000 { aborted += run_against_adversary(edit rng) }
  expect aborted > 5000
}

test "whatever is left over from earlier runs, each abort is fair and every job finishes" (
  seed: u64,
) {
  var rng = random.new(seed)
  _ = run_against_adversary(edit rng, always_rerun)
}

test "in 5,000 fixed runs with plenty of reruns, each abort is fair and every job finishes" {
  set_time_limit(120s)
  var rng = random.new(1), aborted = 0
  for _ in 0..5000 { aborted += run_against_adversary(edit rng, always_rerun) }
  expect aborted > 5000
}

test "whichever jobs are protected, each abort is fair and every job ends" {
  set_time_limit(120s)
  rerun: Rerun? = each(none, always_rerun)
  var rng = random.new(1), aborted = 0
  for _ in 0..3000 {
    var protected_jobs = List<Size>()
    for number in 0..7 {
      if rng.chance(0.5) { protected_jobs.push(number) }
    }

    aborted += run_against_adversary(edit rng, rerun, protected_jobs)
  }

  expect aborted > 1500
}

test "whatever the network did, an ended wait's probes die out once it behaves" {
  set_time_limit(120s)
  rerun: Rerun? = each(none, always_rerun)
  protected_jobs: List<Size> = each([], [1, 4, 5])
  var rng = random.new(1)
  for _ in 0..2000 {
    var cluster = after_adversary(edit rng, 7, rng.below(1000), rerun, protected_jobs)
    expect cluster.outlived_waits() == []
  }
}

// The jobs that are waiting on this host, from the one that asked first, by what they reported.
fn Cluster.waiters(self, host: HostId) -> List<JobId> {
  var waiters = List<JobId>()
  for (id, event) in @events {
    if event is :waiting(_) and id.host == host { waiters.push(id) }
    if event is :locked(_) | :aborted(_) { waiters.retain(other => other != id) }
  }

  waiters
}

test "whatever came before, a host repeats requests as they were made, and resumes jobs by age" {
  set_time_limit(120s)
  rerun: Rerun? = each(none, always_rerun)
  protected_jobs: List<Size> = each([], [1, 4, 5, 9, 11])
  var rng = random.new(1)
  for _ in 0..500 {
    var cluster = after_adversary(edit rng, 12, rng.below(1000), rerun, protected_jobs)
    cluster.in_flight.clear()
    host = rng.below(host_count)
    if rng.chance(0.5) {
      cluster.retry()
    } else {
      cluster.crash_and_restart(host)
      resumed = cluster.timers.filter_map(((owner, timer)) => {
        if owner == host and timer is :work_done(id) | :pause_done(id) { id.number } else { none }
      })

      expect resumed.is_sorted()
    }

    askers = cluster.in_flight.filter_map(envelope => {
      if envelope.from == host and envelope.message is :acquire(request) {
        request.job
      } else {
        none
      }
    })

    expect askers == cluster.waiters(host)
  }
}

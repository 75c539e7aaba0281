// How a waiting job treats a probe.
//
// A probe goes from a waiting job to the job that it waits for, and on along the chain. It only
// gets past jobs that its origin gives way to, so on a cycle just the victim's probe comes home.
// A probe from a job that's queued behind a cycle never does, as no chain leads back to it.
//
// Coming home only suggests a cycle, since the probe saw each wait at a different time, and the
// first may have ended before the last began. Logical clocks settle it. A probe reaches each job
// after the tick of its launch. If that job's wait also began no later than that tick, then all the
// waits were under way at that one tick. That's a real cycle, and it lasts until its victim is
// aborted. If some wait began later, the origin launches another probe. Its clock has passed all
// of those waits by then, so this one confirms the cycle if they're still there.
//
// safety/overlap.stet and safety/cycles.stet prove that a confirmed cycle is real.
import ./ids { JobId, Request }

// A reading of a host's logical (Lamport) clock. Whatever caused an event has an earlier tick.
pub type Tick = Size

pub data Probe {
  origin: Request,  // The wait that launched it.
  launched: Tick,
  met_newer_wait: Bool,  // Whether it has passed a wait that began after `launched`.
}

pub type Verdict =
  | dropped
  | stale  // It came home after the wait that launched it had ended.
  | relayed(Probe)
  | suspected(Probe)  // It came home unconfirmed, and this is the probe to send next.
  | confirmed

// The order in which a cycle's jobs are chosen, as the claims put it.
pub spec fn is_aborted_before(job: JobId, other: JobId) -> Bool {
  (other.is_protected and not job.is_protected)
    or (job.number > other.number and (other.is_protected or not job.is_protected))
}

// The rule that all hosts share: a cycle's victim is the job that gives way to all the others on
// it. That's its youngest unprotected job, or its youngest if all are protected.
fn gives_way(job: JobId, other: JobId) -> Bool {
  claim result == is_aborted_before(job, other)

  // Of two jobs, exactly one gives way, even if both are protected. Otherwise their cycle would
  // lose both, or never be broken.
  claim if job.number != other.number { result != is_aborted_before(other, job) }

  if job.is_protected == other.is_protected {
    job.number > other.number
  } else {
    other.is_protected
  }
}

pub type Wait {
  pub readonly request: Request,
  pub readonly began: Tick,
  pub readonly launched: Tick,  // When this wait's latest probe was launched.
  // The latest probe passed on for each other job.
  pub readonly relayed: Map<JobId, Probe> = Map(),
}
  // A retry only carries probes of jobs that give way to this one, and never hides that the wait is
  // newer.
  claim every _, probe in @relayed {
    is_aborted_before(probe.origin.job, @request.job)
      and (probe.met_newer_wait or @began <= probe.launched)
  }

  claim every job, probe in @relayed { probe.origin.job == job }

// Whether the wait sends this probe at each retry. It's the wait's own, or one that it passed on.
pub spec fn Wait.carries(self, probe: Probe) -> Bool {
  probe.origin == @request and probe.launched == @launched and not probe.met_newer_wait
    or @relayed.get(probe.origin.job) == probe
}

// Whether a probe that comes to this wait as `arrived` may leave it as `sent`.
pub spec fn Wait.lets_through(self, arrived: Probe, sent: Probe) -> Bool {
  is_aborted_before(arrived.origin.job, @request.job)
    and sent.origin == arrived.origin
    and sent.launched == arrived.launched
    and sent.met_newer_wait == (arrived.met_newer_wait or @began > arrived.launched)
}

// Whether the wait began at this tick, and has only its first probe.
pub spec fn Wait.is_fresh(self, now: Tick) -> Bool {
  @began == now and @launched == now and @relayed.is_empty()
}

pub fn Wait.new(request: Request, now: Tick) -> Wait {
  claim result.request == request and result.is_fresh(now)

  Wait { request, began: now, launched: now }
}

fn Wait.own_probe(self) -> Probe {
  Probe { origin: @request, launched: @launched, met_newer_wait: false }
}

// The probes to send at each retry. Every job repeats its own hop, because the chance that one
// probe survives a whole lap of a long cycle is tiny.
pub fn Wait.probes(self) -> List<Probe> {
  claim every probe: Probe { result.has(probe) == @carries(probe) }

  [@own_probe()] + @relayed.values()
}

pub fn Wait.relays_for(self, origin: Request) -> Bool { @relayed.get(origin.job)?.origin == origin }

pub fn Wait.forget_relayed(edit self) { @relayed.clear() }

pub fn Wait.forget_probes_from(edit self, ended: Set<Request>) {
  @relayed.retain((_, probe) => not ended.has(probe.origin))
}

// Returns another job's probe as it leaves this wait, or none if it stops here.
fn Wait.pass_on(self, probe: Probe) -> Probe? {
  if not gives_way(probe.origin.job, @request.job) { return none }
  Probe { ..probe, met_newer_wait: probe.met_newer_wait or @began > probe.launched }
}

// Judges a probe that has come by way of a lock that this wait's job holds.
pub fn Wait.receive(edit self, probe: Probe, now: Tick) -> Verdict {
  claim @request == old @request and @began == old @began

  // Neither another job's probe nor one from another wait of this job can end this wait.
  claim (result is :confirmed)
    == (probe.origin == @request and probe.launched == old @launched and not probe.met_newer_wait)

  claim if result is :relayed(next) {
    (old self).pass_on(probe) == next and @relayed.get(probe.origin.job) == next
  }

  // A second lap is dated by the host's clock. With a later date, it would take a wait that began
  // during the lap for one that was there at its launch.
  claim @launched == if result is :suspected(_) { now } else { old @launched }
  claim (result is :suspected(_))
    == (probe.origin == @request and probe.launched == old @launched and probe.met_newer_wait)

  // The wait takes on no probe but the one that it answers with.
  claim if result is :suspected(next) { @carries(next) and next.origin == @request }
  claim if result is :relayed(next) { @carries(next) and @lets_through(probe, next) }
  claim every other: Probe {
    if @carries(other) and not (old self).carries(other) {
      result == :suspected(other) or result == :relayed(other)
    }
  }

  // A probe that can pass is held up only by one from the same job that's at least as recent.
  claim if (old self).pass_on(probe) is not none {
    @relayed.get(probe.origin.job) is some(kept) and kept.launched >= probe.launched
  }

  if probe.origin.job != @request.job { return @relay(probe) }
  if probe.origin != @request { return :stale }
  if probe.launched != @launched { return :dropped }
  if not probe.met_newer_wait { return :confirmed }

  @launched = now
  :suspected(@own_probe())
}

// A probe is passed on at once only the first time. Otherwise the network's copies would multiply,
// and a probe from behind a cycle would go round it for as long as it lasted.
fn Wait.relay(edit self, probe: Probe) -> Verdict {
  next = @pass_on(probe) else return :dropped
  origin = probe.origin.job
  if @relayed.get(origin) is some(known) and known.launched >= probe.launched { return :dropped }

  @relayed[origin] = next
  :relayed(next)
}

// What's left of a probe after it has gone through these waits in order.
spec fn after_passing(waits: [Wait], probe: Probe) -> Probe? {
  last = waits.last() else return probe
  last.pass_on(try after_passing(waits[..waits.size - 1], probe))
}

// However long a chain is, a probe gets through it just if its origin gives way to every job on it,
// and can still confirm a cycle just if every wait on it began by the time of its launch.
pub proof fn only_the_victim_gets_through(waits: [Wait], probe: Probe) {
  claim (after_passing(waits, probe) is not none)
    == every wait in waits { is_aborted_before(probe.origin.job, wait.request.job) }
  claim if after_passing(waits, probe) is some(arrived) {
    arrived.origin == probe.origin
      and arrived.launched == probe.launched
      and arrived.met_newer_wait
        == (probe.met_newer_wait or any wait in waits { wait.began > probe.launched })
  }
}

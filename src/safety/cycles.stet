// Why a cycle that was whole at some tick is still whole when its probe comes home. No job on it
// can be granted its lock, as the next one holds that. And none but the victim can be aborted, as
// it would have to be the victim of a cycle of its own, and a job is on only one.
import ../hosts { Host }
import ../ids { JobId, ResourceId }
import ../messages { Envelope }
import ../probes { Tick, is_aborted_before }
import ./exclusion { locks_exclude, no_grant_while_held }
import ./graph {
  Chain, holds, is_cycle, is_ring, is_waiting, is_victim_of_a_cycle, no_resource_is_shared, wait_of,
}
import ./history { History, Turn, end_of_time, look_at }
import ./overlap { confirmed_waits_overlapped, has_waited_since }

spec fn is_still_waiting(before: [Host], after: [Host], id: JobId) -> Bool {
  id.host < min(before.size, after.size) and after[id.host].is_still_waiting(before[id.host], id)
}

// If two cycles share a wait, following them from there leads both to the first one's victim.
proof fn cycles_run_together(hosts: [Host], one: Chain, i: Int, other: Chain, j: Int) {
  require no_resource_is_shared(hosts), is_cycle(hosts, one), is_cycle(hosts, other)
  require 0 <= i < one.waits.size, 0 <= j < other.waits.size, one.waits[i] == other.waits[j]
  decreases one.waits.size - i
  claim not is_aborted_before(one.waits[0].job, other.waits[0].job)

  next = if j + 1 < other.waits.size { j + 1 } else { 0 }

  // Only one job holds what the shared wait is for, so that job comes next on both.
  prove one.waits[if i + 1 < one.waits.size { i + 1 } else { 0 }].job == other.waits[next].job
  if i + 1 < one.waits.size { cycles_run_together(hosts, one, i + 1, other, next) }
}

// A ring that starts at a cycle's victim never leaves that cycle.
proof fn ring_stays_on_cycle(hosts: [Host], cycle: Chain, ring: Chain, at: Int) {
  require no_resource_is_shared(hosts), is_cycle(hosts, cycle), is_ring(hosts, ring)
  require ring.waits[0].job == cycle.waits[0].job, 0 <= at < ring.waits.size
  decreases at
  claim any i in 0..cycle.waits.size { cycle.waits[i] == ring.waits[at] }

  if at == 0 {
    prove cycle.waits[0] == ring.waits[0]
  } else {
    ring_stays_on_cycle(hosts, cycle, ring, at - 1)
    prove every i in 0..cycle.waits.size {
      if cycle.waits[i] == ring.waits[at - 1] {
        cycle.waits[if i + 1 < cycle.waits.size { i + 1 } else { 0 }].job == ring.waits[at].job
      }
    }
  }
}

pub proof fn victim_is_protected_only_if_all_are(hosts: [Host], ring: Chain, at: Int) {
  require no_resource_is_shared(hosts), is_ring(hosts, ring), 0 <= at < ring.waits.size
  require is_victim_of_a_cycle(hosts, ring.waits[0].job), ring.waits[0].job.is_protected
  claim ring.waits[at].job.is_protected

  prove every cycle: Chain {
    if is_cycle(hosts, cycle) and cycle.waits[0].job == ring.waits[0].job {
      ring.waits[at].job.is_protected
    }
  } by {
    ring_stays_on_cycle(hosts, cycle, ring, at)
  }
}

// No message that has been sent can end a wait on a cycle, except by aborting its victim.
proof fn cycle_holds_fast(history: History, tick: Tick, cycle: Chain, at: Int, envelope: Envelope) {
  spec hosts = history.at(tick)
  spec request = cycle.waits[at]

  require history.is_possible(), is_cycle(hosts, cycle), 0 <= at < cycle.waits.size
  require history.has_sent(envelope), envelope.sent <= tick
  decreases (tick, 2)

  claim envelope.message != :grant(request)
  claim at == 0 or not hosts[request.job.host].is_confirmed_by(request.job, :receive(envelope))

  next = cycle.waits[if at + 1 < cycle.waits.size { at + 1 } else { 0 }]
  no_grant_while_held(history, tick, request, next.job, envelope)
  if at > 0 and hosts[request.job.host].is_confirmed_by(request.job, :receive(envelope)) {
    confirmed_job_is_on_cycle(history, tick, request.job, envelope)
    locks_exclude(history, tick)
    prove every other: Chain {
      not (is_cycle(hosts, other) and other.waits[0].job == request.job)
    } by {
      cycles_run_together(hosts, cycle, at, other, 0)
    }
  }
}

// A cycle is still there if each of its jobs is still waiting.
proof fn cycle_is_kept(before: [Host], after: [Host], cycle: Chain) {
  require is_cycle(before, cycle), after.size == before.size
  require every i in 0..cycle.waits.size { is_still_waiting(before, after, cycle.waits[i].job) }
  claim is_cycle(after, cycle)
}

// A cycle lasts for as long as its victim's wait does.
proof fn cycle_lasts(history: History, cycle: Chain, from: Tick, to: Tick) {
  require history.is_possible(), from <= to, is_cycle(history.at(from), cycle)
  require wait_of(history.at(to), cycle.waits[0].job) is some(wait) and wait.began <= from
  decreases (to, 0)
  claim is_cycle(history.at(to), cycle)

  if from < to {
    before = history.at(to - 1)
    after = history.at(to)
    has_waited_since(history, cycle.waits[0].job, to - 1, to)
    cycle_lasts(history, cycle, from, to - 1)
    prove every i in 0..cycle.waits.size {
      is_still_waiting(before, after, cycle.waits[i].job)
    } by {
      host = cycle.waits[i].job.host
      look_at(history, host, to)
      if history.turns.get((host, to)) is some(turn) and turn.input is :receive(envelope) {
        cycle_holds_fast(history, to - 1, cycle, i, envelope)
      }
    }

    cycle_is_kept(before, after, cycle)
  }
}

// When a probe confirms a job's wait, the job is the victim of a cycle that's whole at that tick.
pub proof fn confirmed_job_is_on_cycle(
  history: History,
  tick: Tick,
  id: JobId,
  envelope: Envelope,
) {
  spec hosts = history.at(tick)

  require history.is_possible(), history.has_sent(envelope), id.host < history.host_count
  require hosts[id.host].is_confirmed_by(id, :receive(envelope))
  decreases (tick, 1)

  claim is_victim_of_a_cycle(hosts, id)

  if envelope.message is :probe_holder(_, probe) {
    confirmed_waits_overlapped(history, id, envelope, probe, tick)
    prove probe.origin.job == id
    prove every cycle: Chain {
      if is_cycle(history.at(probe.launched), cycle) and cycle.waits[0] == probe.origin {
        is_cycle(hosts, cycle)
      }
    } by {
      cycle_lasts(history, cycle, probe.launched, tick)
    }
  }
}

// The same in real time: the next turn leaves a cycle whole, unless it confirms the victim.
pub proof fn cycle_survives_turn(
  history: History,
  before: [Host],
  turn: Turn,
  after: [Host],
  cycle: Chain,
) {
  spec id = turn.after.id

  require history.has_led_to(before), id < before.size, is_cycle(before, cycle)
  require identical(after, before.with_item_at(id, turn.after))
  require turn.after.follows_rules(before[id], turn.input, turn.actions)
  require if turn.input is :receive(envelope) { history.has_sent(envelope) }

  claim every i in 1..cycle.waits.size {
    not before[id].is_confirmed_by(cycle.waits[i].job, turn.input)
  }

  claim is_cycle(after, cycle) or before[id].is_confirmed_by(cycle.waits[0].job, turn.input)

  look_at(history, id, end_of_time)
  if turn.input is :receive(envelope) {
    prove every i in 0..cycle.waits.size {
      envelope.message != :grant(cycle.waits[i])
        and (i == 0 or not before[id].is_confirmed_by(cycle.waits[i].job, turn.input))
    } by {
      cycle_holds_fast(history, end_of_time, cycle, i, envelope)
    }
  }

  if not before[id].is_confirmed_by(cycle.waits[0].job, turn.input) {
    cycle_is_kept(before, after, cycle)
  }
}

// What an unflagged probe shows: all the waits that it has passed were under way together, at the
// tick of its launch.
import ../ids { JobId, Request, ResourceId }
import ../messages { Envelope }
import ../probes { Probe, Tick, is_aborted_before }
import ./graph { Chain, holds, is_chain, is_cycle, is_waiting, wait_of }
import ./history { History, look_at }

// At the tick of the probe's launch, a chain of waits led from its origin to the resource.
spec fn was_chained(history: History, probe: Probe, resource: ResourceId) -> Bool {
  any chain: Chain {
    is_chain(history.at(probe.launched), chain) and chain.goes(probe.origin, resource)
  }
}

// A job that's waiting has done nothing since its wait began.
pub proof fn has_waited_since(history: History, id: JobId, from: Tick, to: Tick) {
  require history.is_possible(),
    wait_of(history.at(to), id) is some(wait) and wait.began <= from <= to
  decreases to
  claim history.at(to)[id.host].is_still_waiting(history.at(from)[id.host], id)

  if from < to {
    look_at(history, id.host, to)
    has_waited_since(history, id, from, to - 1)
  }
}

// The chain that brought a probe to a waiting job goes on through that job.
proof fn chain_grows(history: History, probe: Probe, via: ResourceId, next: Request) {
  spec hosts = history.at(probe.launched)

  require was_chained(history, probe, via), is_aborted_before(probe.origin.job, next.job)
  require holds(hosts, next.job, via), is_waiting(hosts, next)

  claim was_chained(history, probe, next.resource)

  prove every chain: Chain {
    if is_chain(hosts, chain) and chain.goes(probe.origin, via) {
      was_chained(history, probe, next.resource)
    }
  } by {
    longer = Chain { waits: chain.waits + [next] }
    prove is_chain(hosts, longer) and longer.goes(probe.origin, next.resource)
  }
}

// A wait has a probe because it had it before, launched it, or was sent it by way of a lock.
proof fn carried_probe_overlapped(
  history: History,
  id: JobId,
  request: Request,
  probe: Probe,
  tick: Tick,
) {
  require history.is_possible(), not probe.met_newer_wait
  require wait_of(history.at(tick), id) is some(wait)
    and wait.request == request
    and wait.carries(probe)
  decreases (tick, 0)
  claim probe.launched <= tick and was_chained(history, probe, request.resource)

  look_at(history, id.host, tick)
  prove tick > 0 and request.job == id
  if wait_of(history.at(tick - 1), id) is some(was)
      and was.request == request
      and was.carries(probe) {
    carried_probe_overlapped(history, id, request, probe, tick - 1)
  } else if probe.origin == request and probe.launched == tick {
    alone = Chain { waits: [request] }
    prove is_chain(history.at(tick), alone) and alone.goes(request, request.resource)
  } else if history.turns[(id.host, tick)].input is :receive(envelope)
      and envelope.message is :probe_holder(via, arrived) {
    prove arrived == probe and via.job == id and history.at(tick)[id.host].holds(via)
    sent_probe_overlapped(history, envelope, via, probe)
    has_waited_since(history, id, probe.launched, tick)
    prove history.at(probe.launched)[id.host].holds(via)
    chain_grows(history, probe, via.resource, request)
  }
}

// A lock only sends on a probe that came from a wait for its resource.
proof fn sent_probe_overlapped(history: History, envelope: Envelope, via: Request, probe: Probe) {
  require history.is_possible(), not probe.met_newer_wait
  require history.has_sent(envelope), envelope.message == :probe_holder(via, probe)
  decreases (envelope.sent, 1)
  claim probe.launched <= envelope.sent and was_chained(history, probe, via.resource)

  look_at(history, envelope.from, envelope.sent)
  if history.turns[(envelope.from, envelope.sent)].input is :receive(earlier) {
    look_at(history, earlier.from, earlier.sent)
    sender = history.at(earlier.sent)[earlier.from]
    prove sender.owes(:probe_lock(via.resource, probe))
    prove every id: JobId {
      if sender.wait_of(id) is some(wait)
          and wait.request.resource == via.resource
          and wait.carries(probe) {
        probe.launched <= earlier.sent and was_chained(history, probe, via.resource)
      }
    } by {
      if sender.wait_of(id) is some(wait) {
        carried_probe_overlapped(history, id, wait.request, probe, earlier.sent)
      }
    }
  }
}

// A probe that confirms a job's wait went round a cycle that was whole at the tick of its launch.
pub proof fn confirmed_waits_overlapped(
  history: History,
  id: JobId,
  envelope: Envelope,
  probe: Probe,
  tick: Tick,
) {
  require history.is_possible(), history.has_sent(envelope), id.host < history.host_count
  require history.at(tick)[id.host].is_confirmed_by(id, :receive(envelope))
  require envelope.message is :probe_holder(_, sent) and sent == probe
  claim probe.launched <= tick
  claim any cycle: Chain {
    is_cycle(history.at(probe.launched), cycle) and cycle.waits[0] == probe.origin
  }

  if envelope.message is :probe_holder(via, _) {
    look_at(history, id.host, tick)
    sent_probe_overlapped(history, envelope, via, probe)
    prove probe.launched <= tick
    has_waited_since(history, id, probe.launched, tick)
    prove history.at(probe.launched)[id.host].holds(via)
    prove holds(history.at(probe.launched), id, via.resource)
  }
}

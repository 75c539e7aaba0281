// Why two jobs never hold one resource: a lock moves on only after its holder has given it up.
import ../hosts { Host }
import ../ids { JobId, Request, ResourceId }
import ../messages { Envelope }
import ../probes { Tick }
import ./graph { holds, is_waiting, no_resource_is_shared }
import ./history { History, look_at }

spec fn is_held(hosts: [Host], request: Request) -> Bool {
  request.job.host < hosts.size and hosts[request.job.host].holds(request)
}

spec fn is_given_up(hosts: [Host], request: Request) -> Bool {
  request.job.host < hosts.size and hosts[request.job.host].has_given_up(request)
}

spec fn is_granted(hosts: [Host], request: Request) -> Bool {
  request.resource.host < hosts.size and hosts[request.resource.host].has_granted(request)
}

proof fn stays_given_up(history: History, request: Request, from: Tick, to: Tick) {
  require history.is_possible(), from <= to, is_given_up(history.at(from), request)
  decreases to
  claim is_given_up(history.at(to), request)

  if from < to { stays_given_up(history, request, from, to - 1) }
}

// However late a grant is, it's still good unless its job has given the request up.
proof fn grant_stays_good(history: History, grant: Envelope, request: Request, tick: Tick) {
  require history.is_possible(), history.has_sent(grant), grant.message == :grant(request)
  require grant.sent <= tick
  decreases tick
  claim is_granted(history.at(tick), request) or is_given_up(history.at(tick), request)

  if grant.sent == tick {
    look_at(history, grant.from, tick)
  } else {
    grant_stays_good(history, grant, request, tick - 1)
    if is_granted(history.at(tick - 1), request) { lock_waits_for_release(history, request, tick) }
  }
}

proof fn lock_waits_for_release(history: History, request: Request, tick: Tick) {
  require history.is_possible(), tick > 0, is_granted(history.at(tick - 1), request)
  claim is_granted(history.at(tick), request) or is_given_up(history.at(tick), request)

  look_at(history, request.resource.host, tick)
  if history.turns.get((request.resource.host, tick)) is some(turn)
      and turn.input is :receive(envelope)
      and envelope.message == :release(request) {
    look_at(history, envelope.from, envelope.sent)
    prove history.at(envelope.sent)[envelope.from].owes(:release(request))
    prove envelope.from == request.job.host
    stays_given_up(history, request, envelope.sent, tick)
  }
}

// If a job thinks that it holds a lock, the lock agrees.
proof fn holder_has_the_lock(history: History, request: Request, tick: Tick) {
  require history.is_possible(), is_held(history.at(tick), request)
  decreases tick
  claim is_granted(history.at(tick), request)

  look_at(history, request.job.host, tick)
  if is_held(history.at(tick - 1), request) {
    holder_has_the_lock(history, request, tick - 1)
    lock_waits_for_release(history, request, tick)
  } else {
    if history.turns[(request.job.host, tick)].input is :receive(grant) {
      grant_stays_good(history, grant, request, tick)
    }
  }
}

pub proof fn locks_exclude(history: History, tick: Tick) {
  require history.is_possible()
  claim no_resource_is_shared(history.at(tick))

  prove every request: Request {
    if is_held(history.at(tick), request) { is_granted(history.at(tick), request) }
  } by {
    holder_has_the_lock(history, request, tick)
  }
}

// While one job holds a resource, there's no grant for a wait on it, even on its way.
pub proof fn no_grant_while_held(
  history: History,
  tick: Tick,
  request: Request,
  holder: JobId,
  envelope: Envelope,
) {
  spec hosts = history.at(tick)

  require history.is_possible(), history.has_sent(envelope), envelope.sent <= tick
  require is_waiting(hosts, request), holds(hosts, holder, request.resource)

  claim envelope.message != :grant(request)

  if envelope.message == :grant(request) {
    grant_stays_good(history, envelope, request, tick)
    prove every held: Request {
      if is_held(hosts, held) { is_granted(hosts, held) }
    } by {
      holder_has_the_lock(history, held, tick)
    }
  }
}

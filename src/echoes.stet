// Keeps a host's replies going while the host that asked for them can't be heard.
//
// A host only replies when it's asked, and a lost reply is made good by asking again. But if links
// work in turns, the way in may never be open at the same time as the way out. So when an asker
// falls silent, the host echoes its latest replies at each retry, until it gets their receipts.
//
// An echo is an exact copy, which the network might as well have made. So no other rule has to know
// of it, and it can't cause a wrong lock or abort.
import ./fleet { Fleet }
import ./hosts { Action, Host, Input }
import ./ids { HostId, ResourceId }
import ./messages { Envelope, Message }
import ./probes { Tick }

// All the hosts, each with its echoes. It takes the same inputs as a Fleet.
pub type EchoingFleet { fleet: Fleet, echoes: List<Echoes>, retry_period: Duration }
  claim every echoes in @echoes {
    every envelope: Envelope {
      if echoes.keeps(envelope) { @has_sent(envelope) }
    }
  }

pub fn EchoingFleet.new(host_count: Size, retry_period: Duration) -> EchoingFleet {
  EchoingFleet {
    fleet: Fleet(host_count, retry_period),
    echoes: List.filled_by(host_count, id => Echoes { id }),
    retry_period,
  }
}

// Whether a host has sent this envelope, or the one that it's an echo or a receipt of.
pub spec fn EchoingFleet.has_sent(self, envelope: Envelope) -> Bool {
  @fleet.has_sent(envelope.original())
}

pub fn EchoingFleet.give(edit self, id: HostId, input: Input) -> List<Action> {
  proved require if input is :receive(envelope) { @has_sent(envelope) }

  // Echoes and receipts make up no message, so the fleet's claims hold with them too.
  claim every action in result {
    if action is :send(envelope) { @has_sent(envelope) }
  }

  claim every envelope: Envelope { @has_sent(envelope) or not (old self).has_sent(envelope) }

  var actions = match input {
    :receive(envelope) => @receive(id, envelope)
    :timer(:echo) => @echoes[id].retry(@fleet.hosts[id])
    else => @fleet.give(id, input)
  }

  // The timer runs for as long as a reply is kept, and is set again once it fires or is canceled.
  edit echoes = @echoes[id]
  if input is :timer(:echo) | :restart { echoes.is_timer_set = false }
  if not echoes.is_timer_set and not echoes.replies.is_empty() {
    echoes.is_timer_set = true
    actions.push(:set_timer(@retry_period, :echo))
  }

  actions
}

// The host never sees a receipt, and takes an echo for the original.
fn EchoingFleet.receive(edit self, id: HostId, envelope: Envelope) -> List<Action> {
  proved require @has_sent(envelope)

  claim every action in result {
    if action is :send(sent) { @has_sent(sent) }
  }

  claim every sent: Envelope { @has_sent(sent) or not (old self).has_sent(sent) }

  edit echoes = @echoes[id]
  echoes.heard.add(envelope.source())
  if envelope.kind is :receipt {
    echoes.replies.swap_remove(envelope.message)
    return []
  }

  var actions = @fleet.give(id, :receive(envelope.original()))
  for action in actions {
    if action is :send(reply) { echoes.note(envelope.from, reply) }
  }

  if envelope.kind is :echo {
    actions.insert(0, :send(Envelope { ..envelope, kind: :receipt }))
  }

  actions
}

// How often a reply has to be asked for before it seems to have been lost, or none if it's never
// echoed. Most replies arrive, and their asker's silence only means that it's content.
table asks_before_echo(reply: Message) -> Size? {
  // A job that's queued for a lock never falls silent of its own accord.
  :probe_holder(_, _)                 => 1
  :grant(_)                           => 2
  // No job waits for these, so they allow for a repeat that crossed the first reply.
  :released(_) or :answer(_, _, true) => 3
  else                                => none
}

// A reply is forgotten after this many retries in which it was neither asked for nor echoed.
const retries_kept = 10

// `sent` is the stamp that the reply last went out with.
data Reply { sent: Tick, asker: HostId, asks_left: Size, idle_retries: Size = 0 }

// What one host keeps in order to echo. Only the timer is lost in a crash.
type Echoes {
  id: HostId,
  replies: Map<Message, Reply> = Map(),
  heard: Set<HostId> = Set(),  // The hosts that were heard from since the last retry.
  is_timer_set: Bool = false,
}

spec fn Echoes.keeps(self, envelope: Envelope) -> Bool {
  envelope.from == @id and @replies.get(envelope.message)?.sent == envelope.sent
}

// Notes something that this host has sent because of a message from `asker`.
fn Echoes.note(edit self, asker: HostId, envelope: Envelope) {
  require envelope.from == @id

  // A host can always hear itself.
  if asker == @id or envelope.message.destination() == @id { return }
  asks_left = asks_before_echo(envelope.message) else return
  sent = envelope.sent
  edit reply = @replies.get_or_insert(envelope.message, Reply { sent, asker, asks_left })
  reply = Reply { sent, asker, asks_left: max(reply.asks_left - 1, 0) }
}

// Returns the echoes to send now that the timer has fired, and forgets the replies that are idle.
fn Echoes.retry(edit self, host: Host) -> List<Action> {
  claim every action in result { action is :send(echo) and (old self).keeps(echo) }
  claim every envelope: Envelope { (old self).keeps(envelope) or not @keeps(envelope) }

  var actions = List<Action>(), queued = QueuedHosts()
  for message, edit reply in @replies {
    seems_lost = reply.asks_left == 0 and not @heard.has(reply.asker)
    if seems_lost and is_of_use(message, reply.asker, host, edit queued) {
      actions.push(:send(Envelope { from: @id, sent: reply.sent, message, kind: :echo }))
    } else {
      reply.idle_retries += 1
    }
  }

  @replies.retain((_, reply) => reply.idle_retries < retries_kept)
  @heard.clear()
  actions
}

// The hosts whose jobs are queued for a lock, so that its queue isn't read again for each probe.
type QueuedHosts = Map<ResourceId, Set<HostId>>

// A grant or a probe is only for the lock's holder, and a probe only while one of the asker's jobs
// is queued behind it.
fn is_of_use(reply: Message, asker: HostId, host: Host, edit queued: QueuedHosts) -> Bool {
  match reply {
    :grant(request) => host.locks[request.resource].holder() == request
    :probe_holder(via, _) => {
      lock = host.locks[via.resource]
      if lock.holder() != via { return false }
      queued
        .get_or_insert_by(via.resource, () => Set.of(lock.queue[1..].map(next => next.job.host)))
        .has(asker)
    }
    else => true
  }
}

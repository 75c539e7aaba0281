// Keeps a host's replies going while the host that asked for them can't be heard.
//
// A host only replies when it's asked, and a lost reply is made good by asking again. But if links
// work in turns, the way in may never be open at the same time as the way out. So when an asker
// falls silent, the host echoes its latest replies at each retry, until it gets their receipts.
//
// An echo is an exact copy, which the network might as well have made. So no other rule has to know
// of it, and it can't cause a wrong lock or abort.
import ./hosts { Host }
import ./ids { HostId, ResourceId }
import ./messages { Envelope, Message }
import ./probes { Tick }

pub type PacketKind = original | echo | receipt

// What crosses the network. A receipt carries the echo's envelope back to its sender.
pub data Packet { kind: PacketKind, envelope: Envelope }

pub fn Packet.source(self) -> HostId {
  if @kind is :receipt { @envelope.message.destination() } else { @envelope.from }
}

pub fn Packet.destination(self) -> HostId {
  if @kind is :receipt { @envelope.from } else { @envelope.message.destination() }
}

// How often a reply has to be asked for before it seems to have been lost, or none if it's never
// echoed. Most replies arrive, and their asker's silence only means that it's content.
table asks_before_echo(reply: Message) -> Size? {
  // A job that's queued for a lock never falls silent of its own accord.
  :probe_holder(_, _)                 => 1
  :grant(_)                           => 2
  // No job waits for these, so they allow for a repeat that crossed the first reply.
  :released(_) or :answer(_, _, true) => 3
  else                                => none
}

// A reply is forgotten after this many retries in which it was neither asked for nor echoed.
const retries_kept = 10

// `sent` is the stamp that the reply last went out with.
data Reply { sent: Tick, asker: HostId, asks_left: Size, idle_retries: Size = 0 }

pub type Echoes {
  pub readonly id: HostId,
  replies: Map<Message, Reply> = Map(),
  heard: Set<HostId> = Set(),  // The hosts that were heard from since the last retry.
}

pub fn Echoes.new(id: HostId) -> Echoes { Echoes { id } }

pub fn Echoes.is_empty(self) -> Bool { @replies.is_empty() }

pub spec fn Echoes.keeps(self, envelope: Envelope) -> Bool {
  envelope.from == @id and @replies.get(envelope.message)?.sent == envelope.sent
}

// Notes a packet that has reached this host, and returns the receipt to send for it, if any.
pub fn Echoes.hear(edit self, packet: Packet) -> Packet? {
  @heard.add(packet.source())
  if packet.kind is :receipt { @replies.swap_remove(packet.envelope.message) }
  if packet.kind is :echo { Packet { ..packet, kind: :receipt } } else { none }
}

// Notes something that this host has sent because of a message from `asker`.
pub fn Echoes.note(edit self, asker: HostId, envelope: Envelope) {
  require envelope.from == @id

  // A host can always hear itself.
  if asker == @id or envelope.message.destination() == @id { return }
  asks_left = asks_before_echo(envelope.message) else return
  sent = envelope.sent
  edit reply = @replies.get_or_insert(envelope.message, Reply { sent, asker, asks_left })
  reply = Reply { sent, asker, asks_left: max(reply.asks_left - 1, 0) }
}

// Returns the echoes to send. It has to be called once in each retry period, until it's empty.
pub fn Echoes.retry(edit self, host: Host) -> List<Packet> {
  claim every packet in result { (old self).keeps(packet.envelope) }
  claim every envelope: Envelope { (old self).keeps(envelope) or not @keeps(envelope) }

  var packets = List<Packet>(), queued = QueuedHosts()
  for message, edit reply in @replies {
    seems_lost = reply.asks_left == 0 and not @heard.has(reply.asker)
    if seems_lost and is_of_use(message, reply.asker, host, edit queued) {
      envelope = Envelope { from: @id, sent: reply.sent, message }
      packets.push(Packet { kind: :echo, envelope })
    } else {
      reply.idle_retries += 1
    }
  }

  @replies.retain((_, reply) => reply.idle_retries < retries_kept)
  @heard.clear()
  packets
}

// The hosts whose jobs are queued for a lock, so that its queue isn't read again for each probe.
type QueuedHosts = Map<ResourceId, Set<HostId>>

// A grant or a probe is only for the lock's holder, and a probe only while one of the asker's jobs
// is queued behind it.
fn is_of_use(reply: Message, asker: HostId, host: Host, edit queued: QueuedHosts) -> Bool {
  match reply {
    :grant(request) => host.locks[request.resource].holder() == request
    :probe_holder(via, _) => {
      lock = host.locks[via.resource]
      if lock.holder() != via { return false }
      queued
        .get_or_insert_by(via.resource, () => Set.of(lock.queue[1..].map(next => next.job.host)))
        .has(asker)
    }
    else => true
  }
}

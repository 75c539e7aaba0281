import ./cluster { job, resource }
import ./ids { Request }
import ./probes { Probe }

// Host 0 has the lock, job 1 holds it, and job 2 is queued behind it.
const held = Request { job: job(1), resource: resource(0), step: 0 }
const queued = Request { job: job(2), resource: resource(0), step: 0 }
const probe = Probe { origin: queued, launched: 1, met_newer_wait: false }

data Desk { host: Host = Host(0, 1s), echoes: Echoes = Echoes(0) }

fn Desk.receive(edit self, from: HostId, message: Message) {
  envelope = Envelope { from, sent: 0, message }
  _ = @echoes.hear(Packet { kind: :original, envelope })
  for action in @host.handle(:receive(envelope)) {
    if action is :send(reply) { @echoes.note(from, reply) }
  }
}

fn Desk.retry(edit self) -> List<Message> {
  @echoes.retry(@host).map(packet => packet.envelope.message)
}

fn after_probe() -> Desk {
  var desk = Desk {}
  desk.receive(1, :acquire(held))
  desk.receive(2, :acquire(queued))
  desk.receive(2, :probe_lock(resource(0), probe))
  desk
}

test "a probe is echoed from the first silent retry on, until its receipt comes" {
  var desk = after_probe(), holder = Echoes(1)
  expect desk.retry() == []
  for _ in 0..100 { expect desk.retry() == [:probe_holder(held, probe)] }

  receipt = holder.hear(desk.echoes.retry(desk.host)[0]) else panic("an echo gets a receipt")
  expect receipt.source() == 1 and receipt.destination() == 0
  expect desk.echoes.hear(receipt) is none and desk.echoes.is_empty()
}

test "a probe isn't echoed once its holder or its waiter has left, and is soon forgotten" {
  var desk = after_probe()
  request = each(held, queued)
  desk.receive(request.job.host, :release(request))
  for _ in 0..10 { expect desk.retry() == [] }
  expect desk.echoes.is_empty()
}

test "a probe is forgotten if its host is heard, but no longer sends it" {
  var desk = after_probe()
  for _ in 0..10 {
    desk.receive(2, :acquire(queued))
    expect desk.retry() == []
  }

  expect desk.echoes.is_empty()
}

test "another reply is echoed only if it was asked for again" {
  (request, reply, asks): (Message, Message, Int) =
    each((:acquire(held), :grant(held), 2), (:release(held), :released(held), 3))

  var desk = Desk {}
  for ask in 1..=asks {
    desk.receive(1, request)
    expect desk.retry() == []
    expect desk.retry() == if ask == asks { [reply] } else { [] }
  }
}

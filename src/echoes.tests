import ./cluster { job, resource }
import ./ids { Request }
import ./probes { Probe }

// Host 0 has the lock, job 1 holds it, and job 2 is queued behind it.
const held = Request { job: job(1), resource: resource(0), step: 0 }
const queued = Request { job: job(2), resource: resource(0), step: 0 }
const probe = Probe { origin: queued, launched: 1, met_newer_wait: false }

fn EchoingFleet.hear(edit self, from: HostId, message: Message) {
  _ = @give(0, :receive(Envelope { from, sent: 0, message }))
}

fn sent_in(actions: [Action]) -> List<Envelope> {
  actions.filter_map(action => if action is :send(envelope) { envelope } else { none })
}

// What host 0 echoes when its timer fires.
fn EchoingFleet.echo(edit self) -> List<Message> {
  sent_in(@give(0, :timer(:echo))).map(envelope => envelope.message)
}

fn EchoingFleet.keeps_no_reply(self) -> Bool { @echoes[0].replies.is_empty() }

fn after_probe() -> EchoingFleet {
  var fleet = EchoingFleet(3, 1s)
  fleet.hear(1, :acquire(held))
  fleet.hear(2, :acquire(queued))
  fleet.hear(2, :probe_lock(resource(0), probe))
  fleet
}

test "a probe is echoed from the first silent retry on, until its receipt comes" {
  var fleet = after_probe()
  expect fleet.echo() == []
  for _ in 0..100 { expect fleet.echo() == [:probe_holder(held, probe)] }

  echo = sent_in(fleet.give(0, :timer(:echo)))[0]
  [receipt] = sent_in(fleet.give(1, :receive(echo))) else panic("an echo gets a receipt")
  expect receipt.source() == 1 and receipt.destination() == 0
  expect fleet.give(0, :receive(receipt)) == [] and fleet.keeps_no_reply()
}

test "a probe isn't echoed once its holder or its waiter has left, and is soon forgotten" {
  var fleet = after_probe()
  request = each(held, queued)
  fleet.hear(request.job.host, :release(request))
  for _ in 0..10 { expect fleet.echo() == [] }
  expect fleet.keeps_no_reply()
}

test "a probe is forgotten if its host is heard, but no longer sends it" {
  var fleet = after_probe()
  for _ in 0..10 {
    fleet.hear(2, :acquire(queued))
    expect fleet.echo() == []
  }

  expect fleet.keeps_no_reply()
}

test "another reply is echoed only if it was asked for again" {
  (request, reply, asks): (Message, Message, Int) =
    each((:acquire(held), :grant(held), 2), (:release(held), :released(held), 3))

  var fleet = EchoingFleet(3, 1s)
  for ask in 1..=asks {
    fleet.hear(1, request)
    expect fleet.echo() == []
    expect fleet.echo() == if ask == asks { [reply] } else { [] }
  }
}

test "the timer is set again after it fires or the host restarts, until no reply is kept" {
  var fleet = after_probe()
  input: Input = each(:timer(:echo), :restart)
  expect fleet.give(0, input) == [:set_timer(1s, :echo)]

  fleet.hear(2, :release(queued))
  for _ in 0..10 { _ = fleet.echo() }
  expect fleet.give(0, input) == []
}

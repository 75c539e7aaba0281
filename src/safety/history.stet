// All that the hosts have done so far, in the order of their logical clocks. It's only for proofs.
//
// A message always arrives at a later tick than it was sent. So the hosts as they were at one tick
// make a consistent picture, though they may never have looked like that at one real moment. Each
// proof about a history is an induction on the tick.
import ../hosts { Action, Host, Input }
import ../ids { HostId }
import ../messages { Envelope }
import ../probes { Tick }

// No clock can pass this tick, so the hosts at this tick are the hosts as they really are now.
pub const end_of_time: Tick = 1 << 56

// One call of `Host.handle`.
pub data Turn { input: Input, actions: List<Action>, after: Host }

pub spec data History {
  host_count: Size,
  retry_period: Duration,
  turns: SpecMap<(HostId, Tick), Turn> = SpecMap(),
}

pub spec fn History.host_at(self, id: HostId, tick: Tick) -> Host {
  decreases tick

  if tick == 0 { return Host(id, @retry_period) }
  turn = @turns.get((id, tick)) else return @host_at(id, tick - 1)
  turn.after
}

pub spec fn History.at(self, tick: Tick) -> [Host] {
  opaque

  claim result.size == @host_count
  claim every id in 0..@host_count { identical(result[id], @host_at(id, tick)) }

  @first_hosts_at(@host_count, tick)
}

spec fn History.first_hosts_at(self, count: Size, tick: Tick) -> [Host] {
  claim result.size == count
  claim every id in 0..count { identical(result[id], @host_at(id, tick)) }

  if count == 0 {
    []
  } else {
    @first_hosts_at(count - 1, tick) + [@host_at(count - 1, tick)]
  }
}

pub spec fn History.has_sent(self, envelope: Envelope) -> Bool {
  @turns.get((envelope.from, envelope.sent)) is some(turn) and turn.actions.has(:send(envelope))
}

// This is all that's assumed of the network: what arrives was sent, at some time, perhaps long ago.
pub spec fn History.allows(self, id: HostId, tick: Tick, turn: Turn) -> Bool {
  id < @host_count
    and tick > 0
    and turn.after.id == id
    and turn.after.clock == tick
    and turn.after.follows_rules(@host_at(id, tick - 1), turn.input, turn.actions)
    and if turn.input is :receive(envelope) { envelope.sent < tick and @has_sent(envelope) }
}

pub spec fn History.is_possible(self) -> Bool {
  opaque
  every (id, tick), turn in @turns { @allows(id, tick, turn) }
}

// What a possible history says about one host at one tick.
pub proof fn look_at(history: History, id: HostId, tick: Tick) {
  require history.is_possible()

  claim if id < history.host_count {
    history.at(tick)[id].id == id and history.at(tick)[id].clock <= tick
  }

  claim if history.turns.get((id, tick)) is some(turn) {
    history.allows(id, tick, turn) and identical(history.at(tick)[id], turn.after)
  } else {
    if id < history.host_count {
      if tick == 0 {
        history.at(tick)[id].has_no_jobs()
      } else {
        identical(history.at(tick)[id], history.at(tick - 1)[id])
      }
    }
  }

  if tick > 0 { look_at(history, id, tick - 1) }
}

pub spec fn History.has_led_to(self, hosts: [Host]) -> Bool {
  @is_possible()
    and identical(hosts, @at(end_of_time))
    and every (id, tick), _ in @turns { id < hosts.size and tick <= hosts[id].clock }
}

pub spec fn History.with_turn(self, turn: Turn) -> History {
  History { ..self, turns: @turns.with_entry((turn.after.id, turn.after.clock), turn) }
}

proof fn stands_still(history: History, id: HostId, from: Tick, to: Tick) {
  require from <= to, every (other, tick), _ in history.turns { other != id or tick <= from }
  decreases to
  claim identical(history.host_at(id, to), history.host_at(id, from))

  if from < to { stands_still(history, id, from, to - 1) }
}

pub proof fn begin_history(history: History, hosts: [Host]) {
  require history.turns.is_empty(), hosts.size == history.host_count
  require every id in 0..hosts.size { identical(hosts[id], Host(id, history.retry_period)) }
  claim history.has_led_to(hosts)

  prove every id in 0..hosts.size { identical(hosts[id], history.at(end_of_time)[id]) } by {
    stands_still(history, id, 0, end_of_time)
  }
}

proof fn past_is_kept(history: History, turn: Turn, id: HostId, tick: Tick) {
  require turn.after.clock > 0
  require every (other, at), _ in history.turns { other != turn.after.id or at < turn.after.clock }
  decreases tick
  claim identical(
    history.with_turn(turn).host_at(id, tick),
    if id == turn.after.id and tick >= turn.after.clock {
      turn.after
    } else {
      history.host_at(id, tick)
    },
  )

  if tick > 0 { past_is_kept(history, turn, id, tick - 1) }
}

// Whichever host takes the next turn, and however far behind its clock is, that's a history too.
pub proof fn record_turn(history: History, before: [Host], turn: Turn, after: [Host]) {
  spec id = turn.after.id

  require history.has_led_to(before), id < before.size
  require identical(after, before.with_item_at(id, turn.after))
  require turn.after.clock > before[id].clock
  require turn.after.follows_rules(before[id], turn.input, turn.actions)
  require if turn.input is :receive(envelope) {
    envelope.sent < turn.after.clock and history.has_sent(envelope)
  }

  claim history.with_turn(turn).has_led_to(after)

  next = history.with_turn(turn)
  stands_still(history, id, turn.after.clock - 1, end_of_time)
  prove every (other, tick), taken in next.turns { next.allows(other, tick, taken) } by {
    look_at(history, other, tick)
    past_is_kept(history, turn, other, tick - 1)
  }

  prove next.is_possible() by { unfold next.is_possible() }
  prove every other in 0..after.size { identical(after[other], next.at(end_of_time)[other]) } by {
    past_is_kept(history, turn, other, end_of_time)
  }
}

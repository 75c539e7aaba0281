// All that the hosts have done so far, in the order of their logical clocks. It's only for proofs.
//
// A message always arrives at a later tick than it was sent. So the hosts as they were at one tick
// make a consistent picture, though they may never have looked like that at one real moment. Each
// proof about a history is an induction on the tick.
import ../hosts { Action, Host, Input }
import ../ids { HostId }
import ../messages { Envelope }
import ../probes { Tick }

// One call of `Host.handle`.
pub data Turn { input: Input, actions: List<Action>, after: Host }

pub spec data History {
  host_count: Size,
  retry_period: Duration,
  turns: SpecMap<(HostId, Tick), Turn>,
}

pub spec fn History.host_at(self, id: HostId, tick: Tick) -> Host {
  decreases tick

  if tick == 0 { return Host(id, @retry_period) }
  turn = @turns.get((id, tick)) else return @host_at(id, tick - 1)
  turn.after
}

pub spec fn History.at(self, tick: Tick) -> [Host] {
  opaque

  claim result.size == @host_count
  claim every id in 0..@host_count { identical(result[id], @host_at(id, tick)) }

  @first_hosts_at(@host_count, tick)
}

spec fn History.first_hosts_at(self, count: Size, tick: Tick) -> [Host] {
  claim result.size == count
  claim every id in 0..count { identical(result[id], @host_at(id, tick)) }

  if count == 0 {
    []
  } else {
    @first_hosts_at(count - 1, tick) + [@host_at(count - 1, tick)]
  }
}

pub spec fn History.has_sent(self, envelope: Envelope) -> Bool {
  @turns.get((envelope.from, envelope.sent)) is some(turn) and turn.actions.has(:send(envelope))
}

// This is all that's assumed of the network: what arrives was sent, at some time, perhaps long ago.
pub spec fn History.allows(self, id: HostId, tick: Tick, turn: Turn) -> Bool {
  id < @host_count
    and tick > 0
    and turn.after.id == id
    and turn.after.clock == tick
    and turn.after.follows_rules(@host_at(id, tick - 1), turn.input, turn.actions)
    and if turn.input is :receive(envelope) { envelope.sent < tick and @has_sent(envelope) }
}

pub spec fn History.is_possible(self) -> Bool {
  opaque
  every (id, tick), turn in @turns { @allows(id, tick, turn) }
}

// What a possible history says about one host at one tick.
pub proof fn look_at(history: History, id: HostId, tick: Tick) {
  require history.is_possible()

  claim if history.turns.get((id, tick)) is some(turn) {
    history.allows(id, tick, turn) and identical(history.at(tick)[id], turn.after)
  } else {
    if id < history.host_count {
      if tick == 0 {
        history.at(tick)[id].has_no_jobs()
      } else {
        identical(history.at(tick)[id], history.at(tick - 1)[id])
      }
    }
  }

  unfold history.is_possible()
}

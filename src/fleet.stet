// All the hosts together. Its claims are the rules of the whole system, and they hold for any
// number of hosts and jobs, and any order of inputs. The caller may lose, delay and repeat
// messages, and restart hosts, as it likes. It only has to prove that it doesn't make a message up.
//
// safety/ has the proofs.
import ./hosts { Action, Host, Input, reports_abort }
import ./ids { HostId, JobId }
import ./messages { Envelope }
import ./safety/cycles {
  confirmed_job_is_on_cycle, cycle_survives_turn, victim_is_protected_only_if_all_are,
}
import ./safety/exclusion { locks_exclude }
import ./safety/graph { Chain, is_cycle, is_ring, is_victim_of_a_cycle, no_resource_is_shared }
import ./safety/history { History, Turn, begin_history, end_of_time, look_at, record_turn }

pub type Fleet { pub readonly hosts: List<Host>, history: ProofOnly<History> }
  claim @history.has_led_to(@hosts)

  // Two jobs never hold the same resource.
  claim no_resource_is_shared(@hosts)

pub fn Fleet.new(host_count: Size, retry_period: Duration) -> Fleet {
  claim every envelope: Envelope { not result.has_sent(envelope) }

  hosts = List.filled_by(host_count, id => Host(id, retry_period))
  spec history = History { host_count, retry_period }
  proof begin_history(history, hosts)
  Fleet { hosts, history: proof_only(history) }
}

pub spec fn Fleet.has_sent(self, envelope: Envelope) -> Bool { @history.has_sent(envelope) }

pub fn Fleet.give(edit self, id: HostId, input: Input) -> List<Action> {
  proved require if input is :receive(envelope) { @has_sent(envelope) }

  // A job is aborted only if it's the victim of a cycle that's really there at that moment.
  claim every job: JobId {
    if reports_abort(result, job) { is_victim_of_a_cycle(old @hosts, job) }
  }

  // A cycle loses exactly one job, its victim. No other is aborted, and nothing else ends it.
  claim every cycle: Chain {
    if is_cycle(old @hosts, cycle) {
      every i in 1..cycle.waits.size { not reports_abort(result, cycle.waits[i].job) }
        and is_cycle(@hosts, cycle) == not reports_abort(result, cycle.waits[0].job)
    }
  }

  // A protected job is never aborted where aborting an unprotected one would have done.
  claim every ring: Chain {
    every i in 0..ring.waits.size {
      if is_ring(old @hosts, ring)
          and ring.waits[0].job.is_protected
          and not ring.waits[i].job.is_protected {
        not reports_abort(result, ring.waits[0].job)
      }
    }
  } by {
    victim_is_protected_only_if_all_are(old @hosts, ring, i)
  }

  // `has_sent` means just what it says.
  claim every envelope: Envelope {
    @has_sent(envelope) == ((old self).has_sent(envelope) or result.has(:send(envelope)))
  }

  // Echoes and receipts only come from echoes.stet.
  claim every action in result {
    if action is :send(envelope) { envelope.kind is :original }
  }

  proof look_at(@history, id, end_of_time)
  actions = @hosts[id].handle(input)
  spec turn = Turn { input, actions, after: @hosts[id] }
  prove every job: JobId {
    if reports_abort(actions, job) { is_victim_of_a_cycle(old @hosts, job) }
  } by {
    if input is :receive(envelope) {
      confirmed_job_is_on_cycle(@history, end_of_time, job, envelope)
    }
  }

  prove every cycle: Chain {
    if is_cycle(old @hosts, cycle) {
      every i in 1..cycle.waits.size { not reports_abort(actions, cycle.waits[i].job) }
        and is_cycle(@hosts, cycle) == not reports_abort(actions, cycle.waits[0].job)
    }
  } by {
    cycle_survives_turn(@history, old @hosts, turn, @hosts, cycle)
  }

  proof record_turn(@history, old @hosts, turn, @hosts)
  @history = proof_only(@history.with_turn(turn))
  proof locks_exclude(@history, end_of_time)
  actions
}

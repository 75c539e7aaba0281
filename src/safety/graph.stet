// Who waits for whom, as someone would see it who could look at every host at once.
import ../hosts { Host }
import ../ids { JobId, Request, ResourceId }
import ../probes { Wait, is_aborted_before }

pub spec fn wait_of(hosts: [Host], id: JobId) -> Wait? {
  if id.host < hosts.size { hosts[id.host].wait_of(id) } else { none }
}

pub spec fn is_waiting(hosts: [Host], request: Request) -> Bool {
  request.job.host < hosts.size and hosts[request.job.host].waits_for(request)
}

pub spec fn holds(hosts: [Host], id: JobId, resource: ResourceId) -> Bool {
  id.host < hosts.size and hosts[id.host].holds_resource(id, resource)
}

pub spec fn no_resource_is_shared(hosts: [Host]) -> Bool {
  every resource: ResourceId {
    every one: JobId {
      every other: JobId {
        if holds(hosts, one, resource) and holds(hosts, other, resource) { one == other }
      }
    }
  }
}

// Some jobs' waits, in order. A proof's list, unlike a List, can be of any length.
pub spec data Chain { waits: List<Request> }

// Each job is waiting, the next one holds what it waits for, and the first would be the victim.
pub spec fn is_chain(hosts: [Host], chain: Chain) -> Bool {
  waits = chain.waits
  waits.size > 0
    and every i in 0..waits.size { is_waiting(hosts, waits[i]) }
    and every i in 1..waits.size {
      holds(hosts, waits[i].job, waits[i - 1].resource)
        and is_aborted_before(waits[0].job, waits[i].job)
    }
}

pub spec fn Chain.goes(self, from: Request, to: ResourceId) -> Bool {
  @waits.size > 0 and @waits[0] == from and @waits[@waits.size - 1].resource == to
}

// A chain whose last job waits for something that the first one holds.
pub spec fn is_cycle(hosts: [Host], cycle: Chain) -> Bool {
  is_chain(hosts, cycle)
    and holds(hosts, cycle.waits[0].job, cycle.waits[cycle.waits.size - 1].resource)
}

pub spec fn is_victim_of_a_cycle(hosts: [Host], id: JobId) -> Bool {
  any cycle: Chain { is_cycle(hosts, cycle) and cycle.waits[0].job == id }
}

// The same circle of waits as a cycle, but starting anywhere, so it owes nothing to the victim's
// rule.
pub spec fn is_ring(hosts: [Host], ring: Chain) -> Bool {
  waits = ring.waits
  waits.size > 0
    and every i in 0..waits.size { is_waiting(hosts, waits[i]) }
    and every i in 1..waits.size { holds(hosts, waits[i].job, waits[i - 1].resource) }
    and holds(hosts, waits[0].job, waits[waits.size - 1].resource)
}

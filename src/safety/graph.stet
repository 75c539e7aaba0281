// Who waits for whom, as someone would see it who could look at every host at once.
import ../hosts { Host }
import ../ids { JobId, Request, ResourceId }
import ../probes { Wait }

pub spec fn wait_of(hosts: [Host], id: JobId) -> Wait? {
  if id.host < hosts.size { hosts[id.host].wait_of(id) } else { none }
}

pub spec fn is_waiting(hosts: [Host], request: Request) -> Bool {
  request.job.host < hosts.size and hosts[request.job.host].waits_for(request)
}

pub spec fn holds(hosts: [Host], id: JobId, resource: ResourceId) -> Bool {
  id.host < hosts.size and hosts[id.host].holds_resource(id, resource)
}

pub spec fn no_resource_is_shared(hosts: [Host]) -> Bool {
  every resource: ResourceId {
    every one: JobId {
      every other: JobId {
        if holds(hosts, one, resource) and holds(hosts, other, resource) { one == other }
      }
    }
  }
}

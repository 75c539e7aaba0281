// Sees every host's events in the order in which they really happen, which no host can, and checks
// each lock and abort against the true graph of waits. It shares no rule with the hosts, and they
// never hear from it.
import ./hosts { Event }
import ./ids { JobId, ResourceId }

// A job waits for a resource, which another job may hold.
pub data Edge { waiter: JobId, resource: ResourceId, holder: JobId? }

pub table Rule    | breach: Str {
  one_holder      | "locked a resource that another job holds"
  abort_on_cycle  | "was aborted while it wasn't on a cycle"
  abort_youngest  | "was aborted though a younger job was on its cycle"
  spare_protected | "was aborted though it's protected and a job on its cycle isn't"
}

pub data Violation { job: JobId, rule: Rule }

pub type Observer {
  holders: Map<ResourceId, JobId> = Map(),
  held: Map<JobId, Set<ResourceId>> = Map(),
  wanted: Map<JobId, ResourceId> = Map(),
  // The cycle that each job was on at its latest abort, starting with its own wait.
  pub readonly broken_cycles: Map<JobId, List<Edge>> = Map(),
}

pub fn Observer.new() -> Observer { Observer {} }

pub fn Observer.see(edit self, job: JobId, event: Event) {
  match event {
    :started | :started_again(_) | :relayed_probe(_) | :suspected_cycle | :ignored_stale_probe => {}
    :waiting(resource) => @wanted[job] = resource
    :locked(resource) => {
      if @holders.has(resource) { fail Violation { job, rule: :one_holder } }
      @wanted.swap_remove(job)
      @holders[resource] = job
      @held.get_or_insert(job, Set()).add(resource)
    }
    :unlocked(resource) => {
      @holders.swap_remove(resource)
      @held[job].swap_remove(resource)
    }
    :finished => @remove(job)
    :aborted(_) => {
      cycle = @cycle_through(job) else fail Violation { job, rule: :abort_on_cycle }
      if job.is_protected and cycle.any(edge => not edge.waiter.is_protected) {
        fail Violation { job, rule: :spare_protected }
      }

      peers = cycle.filter(edge => edge.waiter.is_protected == job.is_protected)
      if peers.any(edge => edge.waiter.number > job.number) {
        fail Violation { job, rule: :abort_youngest }
      }

      @broken_cycles[job] = cycle
      @remove(job)
    }
  }
}

fn Observer.remove(edit self, job: JobId) {
  @wanted.swap_remove(job)
  resources = @held.swap_remove(job) else return
  for resource in resources { @holders.swap_remove(resource) }
}

pub fn Observer.wait_of(self, job: JobId) -> Edge? {
  resource = try @wanted.get(job)
  Edge { waiter: job, resource, holder: @holders.get(resource) }
}

fn Observer.cycle_through(self, job: JobId) -> List<Edge>? {
  var cycle = List<Edge>(), waiter = job

  // A chain that's longer than this has run into some other cycle.
  for _ in 0..@wanted.size {
    edge = try @wait_of(waiter)
    cycle.push(edge)
    waiter = try edge.holder
    if waiter == job { return cycle }
  }

  none
}

// One job, as its own host sees it: where it is in its script, what it holds and what it waits for.
import ./ids { JobId, Request, ResourceId }

pub type Step = lock(ResourceId) | unlock(ResourceId) | work(Duration)

// What the host has to do for a job's step.
pub type Task = acquire(Request) | release(Request) | work(Duration) | finish

pub type Job {
  pub readonly id: JobId,
  steps: List<Step>,
  // The step that's under way. It never goes back, so no two waits have the same request.
  pub readonly step: Size = 0,
  pub readonly held: List<Request> = [],
  pub readonly wait: Request? = none,
}

pub fn Job.new(id: JobId, take steps: List<Step>) -> Job { Job { id, steps } }

// Starts the current step. An unlock is over at once, and the others last until `accept_grant` or
// `finish_work`.
pub fn Job.begin_step(edit self) -> Task {
  require @wait is none

  step = @steps.get(@step) else return :finish
  match step {
    :lock(resource) => {
      request = Request { job: @id, resource, step: @step }
      @wait = request
      :acquire(request)
    }
    :unlock(resource) => {
      at = @held.find_where(request => request.resource == resource)
        else panic("a script only unlocks what it holds")
      @step += 1
      :release(@held.remove(at))
    }
    :work(duration) => :work(duration)
  }
}

pub fn Job.finish_work(edit self) {
  require @wait is none

  @step += 1
}

// Returns whether the grant ends the job's wait. A late or repeated one doesn't.
pub fn Job.accept_grant(edit self, request: Request) -> Bool {
  claim result == (old @wait == request)
  claim @held == if result { old @held + [request] } else { old @held }

  if @wait != request { return false }
  @wait = none
  @held.push(request)
  @step += 1
  true
}

// One job, as its own host sees it: where it is in its script, what it holds and what it waits for.
import ./ids { JobId, Request, ResourceId }
import ./probes { Probe, Tick, Verdict, Wait }
import ./reruns { Rerun }

pub type Step = lock(ResourceId) | unlock(ResourceId) | work(Duration)

// What the host has to do for a job's step.
pub type Task = acquire(Request) | release(Request) | work(Duration) | pause(Duration) | finish

pub type Job {
  pub readonly id: JobId,
  steps: List<Step>,
  rerun: Rerun?,
  pub readonly run: Size = 1,  // During a pause, this is the run to come.
  pub readonly pause: Duration? = none,
  // The step that's under way. It never goes back, even for a rerun, so no two waits have the same
  // request, and whatever an earlier run sent is just a late message about an earlier step.
  pub readonly step: Size = 0,
  first_step: Size = 0,  // What `step` was when this run began.
  pub readonly held: List<Request> = [],
  pub readonly wait: Wait? = none,
}
  claim if @wait is some(wait) { wait.request.job == @id and wait.request.step == @step }
  claim every request in @held { request.job == @id and request.step < @step }
  claim every i in 0..@held.size {
    every j in 0..i { @held[j] != @held[i] }
  }

  // A job in its pause holds nothing and waits for no lock.
  claim if @pause is not none { @held.is_empty() and @wait is none }
  claim every method { @id == old @id and @step >= old @step }

  // Only `next_run` uses up the limit or lengthens the pause.
  claim every method { @rerun == old @rerun and @run == old @run }

pub fn Job.new(id: JobId, take steps: List<Step>, rerun: Rerun?) -> Job { Job { id, steps, rerun } }

pub fn Job.has_next_run(self) -> Bool { @rerun?.next() is not none }

// Returns the job in the pause that follows an abort, or none if the abort is final.
pub fn Job.next_run(self) -> Job? {
  claim (result is not none) == (@rerun is some(rerun) and rerun.limit != 0)

  // It keeps its id, which gives its age, and is back at the first step of the same script.
  claim if result is some(next) and @rerun is some(rerun) {
    next.id == @id
      and next.run == @run + 1
      and next.steps == @steps
      and next.first_step == next.step
      and next.step > @step
      and next.pause == rerun.pause
      and next.rerun == rerun.next()
  }

  rerun = try @rerun
  step = @step + 1
  Job {
    id: @id,
    steps: @steps,
    rerun: try rerun.next(),
    run: @run + 1,
    pause: rerun.pause,
    step,
    first_step: step,
  }
}

pub fn Job.waits_for(self, request: Request) -> Bool {
  @wait is some(wait) and wait.request == request
}

pub fn Job.current_wait(self) -> read Wait { @wait else panic("the job isn't waiting") }

// Starts the current step, or the pause before it. An unlock is over at once, and the others last
// until `accept_grant`, `finish_work` or `finish_pause`.
pub fn Job.begin_step(edit self, now: Tick) -> Task {
  require @wait is none

  // A wait is dated by the host's clock. With an earlier date, or a later one for its probe, waits
  // that never overlapped could pass for a cycle.
  claim if result is :acquire(request) {
    @wait is some(wait) and wait.request == request and wait.is_fresh(now)
  } else {
    @wait is none
  }

  claim if result is :release(request) { (old @held).has(request) }
  claim every request: Request {
    @held.has(request) == ((old @held).has(request) and result != :release(request))
  }

  if @pause is some(pause) { return :pause(pause) }
  step = @steps.get(@step - @first_step) else return :finish
  match step {
    :lock(resource) => {
      request = Request { job: @id, resource, step: @step }
      @wait = Wait(request, now)
      :acquire(request)
    }
    :unlock(resource) => {
      at = @held.find_where(request => request.resource == resource)
        else panic("a script only unlocks what it holds")
      @step += 1
      :release(@held.remove(at))
    }
    :work(duration) => :work(duration)
  }
}

pub fn Job.finish_work(edit self) {
  require @wait is none and @pause is none

  @step += 1
}

pub fn Job.finish_pause(edit self) {
  require @pause is not none

  @pause = none
}

pub fn Job.has_moved_past(self, request: Request) -> Bool {
  request.job == @id and request.step < @step
}

// Returns whether the grant ends the job's wait. A late or repeated one doesn't.
pub fn Job.accept_grant(edit self, request: Request) -> Bool {
  claim result == (old self).waits_for(request)
  claim @held == if result { old @held + [request] } else { old @held }
  claim if result { @has_moved_past(request) }

  if not @waits_for(request) { return false }
  @wait = none
  @held.push(request)
  @step += 1
  true
}

// Judges a probe that was sent here because the job was thought to hold a lock, by the request
// `via`.
pub fn Job.receive_probe(edit self, via: Request, probe: Probe, now: Tick) -> Verdict {
  // The job is aborted only by its own probe, from the wait that it's still in, come home by way of
  // a lock that it still holds.
  claim if result is :confirmed {
    probe.origin.job == @id and (old self).waits_for(probe.origin) and (old @held).has(via)
  }

  claim if result is :confirmed { not probe.met_newer_wait }

  // A probe that came by way of a lock that the job no longer holds goes no further.
  claim if result is :relayed(_) | :suspected(_) { @held.has(via) }

  // Once a wait has ended, its probes are stale for good, whatever the job does next.
  claim if (old self).has_moved_past(probe.origin) { result is :stale }

  if @has_moved_past(probe.origin) { return :stale }
  if not @held.has(via) { return :dropped }
  edit wait = @wait else return :dropped
  wait.receive(probe, now)
}

pub spec fn Job.has_only_forgotten_probes(self, before: Job) -> Bool {
  @step == before.step
    and @held == before.held
    and if before.wait is some(was) {
      @wait is some(wait)
        and (wait.request, wait.began, wait.launched) == (was.request, was.began, was.launched)
        and every probe: Probe { was.carries(probe) or not wait.carries(probe) }
    } else {
      @wait is none
    }
}

// Whether it has forgotten the probes that it relayed for these waits, and no others.
pub spec fn Job.has_forgotten_just(self, before: Job, ended: Set<Request>) -> Bool {
  @has_only_forgotten_probes(before)
    and if before.wait is some(was) and @wait is some(wait) {
      every probe: Probe {
        wait.carries(probe)
          == (was.carries(probe) and (probe.origin == was.request or not ended.has(probe.origin)))
      }
    }
}

pub fn Job.forget_relayed_probes(edit self) {
  claim @has_only_forgotten_probes(old self)

  if edit @wait is some(wait) { wait.forget_relayed() }
}

pub fn Job.forget_probes_from(edit self, ended: Set<Request>) {
  claim @has_forgotten_just(old self, ended)

  if edit @wait is some(wait) { wait.forget_probes_from(ended) }
}

// The words in which a host's claims are written.
part of hosts

pub spec fn Host.wait_of(self, id: JobId) -> Wait? { (try @jobs.get(id)).wait }

pub spec fn Host.waits_for(self, request: Request) -> Bool {
  @wait_of(request.job) is some(wait) and wait.request == request
}

pub spec fn Host.holds(self, request: Request) -> Bool {
  @jobs.get(request.job) is some(job) and job.held.has(request)
}

// The job neither waits for the request nor holds it, and never will.
pub spec fn Host.has_given_up(self, request: Request) -> Bool {
  job = @jobs.get(request.job) else return @started.has(request.job)
  request.step < job.step and not job.held.has(request)
}

// The lock's own view of who holds it, which the job may not have heard yet.
pub spec fn Host.has_granted(self, request: Request) -> Bool {
  @locks.get(request.resource) is some(lock) and lock.holder() == request
}

// Whether it's one of the messages that the host sends unasked, and repeats at each retry.
pub spec fn Host.owes(self, message: Message) -> Bool {
  match message {
    :acquire(request) => @waits_for(request)
    :release(request) => @unacknowledged_releases.has(request)
    :probe_lock(resource, probe) => any id: JobId {
      @wait_of(id) is some(wait) and wait.request.resource == resource and wait.carries(probe)
    }
    :grant(_) | :released(_) | :probe_holder(_, _) => false
  }
}

// Whether the host may send `message`, now that it has handled `input`.
pub spec fn Host.may_send(self, message: Message, input: Input) -> Bool {
  match message {
    :grant(request) => @has_granted(request)
    :released(request) => input.brings(:release(request))
    :probe_holder(via, probe) => {
      @has_granted(via) and input.brings(:probe_lock(via.resource, probe))
    }
    :acquire(_) | :release(_) | :probe_lock(_, _) => @owes(message)
  }
}

pub spec fn Input.brings(self, message: Message) -> Bool {
  self is :receive(envelope) and envelope.message == message
}

// Whether the host may do this as it runs its jobs and retries, whatever its input was.
spec fn Host.is_routine(self, action: Action) -> Bool {
  match action {
    :send(envelope) => envelope.from == @id and envelope.sent == @clock and @owes(envelope.message)
    :report(_, event) => event is not :aborted
    :set_timer(_, _) => true
  }
}

spec fn Host.adds_only_routine(self, before: [Action], after: [Action]) -> Bool {
  every action in after { before.has(action) or @is_routine(action) }
}

// Whether all that has happened since `before` is that jobs which weren't waiting have run on.
spec fn Host.has_run_on(self, before: Host) -> Bool {
  @id == before.id
    and @clock == before.clock
    and identical(@locks, before.locks)
    and every id: JobId {
      if before.wait_of(id) is not none {
        identical(@jobs.get(id), before.jobs.get(id))
      } else {
        if @wait_of(id) is some(wait) { wait.is_fresh(@clock) }
      }
    }
    and every request: Request {
      (before.holds(request) or not @holds(request))
        and (@has_given_up(request) or not before.has_given_up(request))
        and (@owes(:release(request)) or not before.owes(:release(request)))
    }
}

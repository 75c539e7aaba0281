// The words in which a host's claims are written.
part of hosts

pub spec fn Host.wait_of(self, id: JobId) -> Wait? { (try @jobs.get(id)).wait }

pub spec fn Host.waits_for(self, request: Request) -> Bool {
  @wait_of(request.job) is some(wait) and wait.request == request
}

spec fn Host.waits_for_all_asked(self) -> Bool {
  every request in @asked { @waits_for(request) }
}

pub spec fn Host.holds(self, request: Request) -> Bool {
  @jobs.get(request.job) is some(job) and job.held.has(request)
}

pub spec fn Host.holds_resource(self, id: JobId, resource: ResourceId) -> Bool {
  any request: Request {
    @holds(request) and request.job == id and request.resource == resource
  }
}

spec fn Host.is_pausing(self, id: JobId) -> Bool { @jobs.get(id)?.pause is not none }

spec fn Host.holds_a_lock(self, id: JobId) -> Bool {
  @jobs.get(id) is some(job) and job.held.size > 0
}

// Whether the job waits for the resource, and has the probe to send there.
spec fn Host.carries_to(self, id: JobId, resource: ResourceId, probe: Probe) -> Bool {
  @wait_of(id) is some(wait) and wait.request.resource == resource and wait.carries(probe)
}

// Whether any of its jobs repeats another job's probe from this wait.
spec fn Host.relays_for(self, origin: Request) -> Bool {
  any id: JobId { @wait_of(id) is some(wait) and wait.relays_for(origin) }
}

pub spec fn Host.has_no_jobs(self) -> Bool { @jobs.is_empty() }

// The job neither waits for the request nor holds it, and never will.
pub spec fn Host.has_given_up(self, request: Request) -> Bool {
  job = @jobs.get(request.job) else return @started.has(request.job)
  request.step < job.step and not job.held.has(request)
}

// The job was waiting for the request, or might have been, and has moved on.
pub spec fn Host.has_ended(self, wait: Request) -> Bool {
  job = @jobs.get(wait.job) else return @started.has(wait.job)
  wait.step < job.step
}

// The lock's own view of who holds it, which the job may not have heard yet.
pub spec fn Host.has_granted(self, request: Request) -> Bool {
  @locks.get(request.resource) is some(lock) and lock.holder() == request
}

// Whether it's one of the messages that the host sends unasked, and repeats at each retry.
pub spec fn Host.owes(self, message: Message) -> Bool {
  match message {
    :acquire(request) => @waits_for(request)
    :release(request) => @unacknowledged_releases.has(request)
    :probe_lock(resource, probe) => any id: JobId {
      @carries_to(id, resource, probe) and @holds_a_lock(id)
    }
    else => false
  }
}

// Whether the host may send `message`, now that it has handled `input`.
pub spec fn Host.may_send(self, message: Message, input: Input) -> Bool {
  match message {
    :grant(request) => @has_granted(request)
    :released(request) => input.brings(:release(request))
    :probe_holder(via, probe) => {
      @has_granted(via) and input.brings(:probe_lock(via.resource, probe))
    }
    :recall_lock(_, wait) => input.tells_end_of(wait)
    :recall_holder(_, wait) => {
      input.brings(:release(wait))
        or any resource: ResourceId { input.brings(:recall_lock(resource, wait)) }
    }
    :question(_) => true
    :answer(_, wait, has_ended) => has_ended == @has_ended(wait)
    :acquire(_) | :release(_) | :probe_lock(_, _) => @owes(message)
  }
}

pub spec fn reports_abort(actions: [Action], id: JobId) -> Bool {
  actions.has(:report(id, :aborted(is_final: true)))
    or actions.has(:report(id, :aborted(is_final: false)))
}

pub spec fn Input.brings(self, message: Message) -> Bool {
  self is :receive(envelope) and envelope.message == message
}

// Whether it's a message to a job's host that names this request.
spec fn Input.is_about(self, request: Request) -> Bool {
  self is :receive(envelope) and match envelope.message {
    :grant(named) | :released(named) | :question(named) => named == request
    :recall_holder(_, named) | :answer(_, named, _) => named == request
    :probe_holder(via, probe) => via == request or probe.origin == request
    :acquire(_) | :release(_) | :probe_lock(_, _) | :recall_lock(_, _) => false
  }
}

pub spec fn Input.tells_end_of(self, wait: Request) -> Bool {
  self is :receive(envelope)
    and envelope.message is :answer(_, ended, true) | :recall_holder(_, ended)
    and ended == wait
}

// Whether the message is a probe, from a wait that the host has heard has ended.
spec fn Host.knows_is_stale(self, message: Message) -> Bool {
  message is :probe_lock(_, probe) and @news.ended.has(probe.origin)
}

// Whether the input is the job's own probe, from the wait that it's in, come home unflagged by way
// of a lock that it holds.
pub spec fn Host.is_confirmed_by(self, id: JobId, input: Input) -> Bool {
  input is :receive(envelope)
    and envelope.message is :probe_holder(via, probe)
    and via.job == id
    and @holds(via)
    and @wait_of(id) is some(wait)
    and probe.origin == wait.request
    and probe.launched == wait.launched
    and not probe.met_newer_wait
}

// Whether the job is in the wait that it was in `before`, and holds just what it held then.
pub spec fn Host.is_still_waiting(self, before: Host, id: JobId) -> Bool {
  before.wait_of(id) is some(was)
    and @wait_of(id) is some(wait)
    and wait.request == was.request
    and wait.began == was.began
    and @jobs[id].held == before.jobs[id].held
}

// A lock stays with a request until that request's release arrives. A job takes a lock only when
// the grant that it's waiting for arrives, and never takes back what it has given up.
pub spec fn Host.has_kept_locks(self, before: Host, input: Input) -> Bool {
  every request: Request {
    (@has_granted(request) or not before.has_granted(request) or input.brings(:release(request)))
      and (@has_given_up(request) or not before.has_given_up(request))
      and if @holds(request) and not before.holds(request) {
        before.waits_for(request) and input.brings(:grant(request))
      }
  }
}

// The queue has at most gained a new request at its end, or lost the one that was released.
spec fn has_kept_queue(lock: Lock, before: Lock, input: Input) -> Bool {
  identical(lock, before)
    or (every request: Request { before.is_new(request) or not lock.is_new(request) }
      and input is :receive(envelope)
      and match envelope.message {
        :acquire(request) => {
          lock.queue == if before.is_new(request) { before.queue + [request] } else { before.queue }
        }
        :release(request) => lock.queue == before.queue.filter(queued => queued != request)
        else => false
      })
}

// Only its grant or a confirmed cycle ends a wait, and a new wait is dated by the clock.
pub spec fn Host.has_kept_waits(self, before: Host, input: Input) -> Bool {
  every id: JobId {
    @is_still_waiting(before, id)
      or ((if @wait_of(id) is some(wait) { wait.is_fresh(@clock) })
        and if before.wait_of(id) is some(was) {
          input.brings(:grant(was.request)) or before.is_confirmed_by(id, input)
        })
  }
}

spec fn Host.has_kept_ended_waits(self, before: Host) -> Bool {
  every request: Request {
    (@has_ended(request) or not before.has_ended(request))
      and if before.waits_for(request) { @has_ended(request) == not @waits_for(request) }
  }
}

// A wait carries only the probes that it carried before, one that it has just launched, and one
// that it has just let through, which came by way of a lock that its job holds.
pub spec fn Host.has_kept_probes(self, before: Host, input: Input) -> Bool {
  every id: JobId {
    every probe: Probe {
      if @wait_of(id) is some(wait) and wait.carries(probe) {
        (before.wait_of(id) is some(was) and was.request == wait.request and was.carries(probe))
          or (probe.origin == wait.request and probe.launched == @clock)
          or (input is :receive(envelope)
            and envelope.message is :probe_holder(via, arrived)
            and via.job == id
            and @holds(via)
            and wait.lets_through(arrived, probe))
      }
    }
  }
}

// The request may be in a lock's queue, and this host has yet to get it out again.
spec fn Host.answers_for(self, request: Request) -> Bool {
  @waits_for(request) or @holds(request) or @owes(:release(request))
}

// Whether the job's unacknowledged releases all come from this step or earlier ones.
spec fn Host.releases_up_to(self, id: JobId, step: Size) -> Bool {
  every request in @unacknowledged_releases { request.job != id or request.step <= step }
}

spec fn Host.is_stamped(self, envelope: Envelope) -> Bool {
  envelope.from == @id and envelope.sent == @clock and envelope.kind is :original
}

spec fn Host.sends(self, message: Message, actions: [Action]) -> Bool {
  actions.has(:send(Envelope { from: @id, sent: @clock, message }))
}

spec fn Host.has_all_for(self, id: JobId, messages: [Message]) -> Bool {
  wait = @wait_of(id) else return true
  messages.has(:acquire(wait.request)) and every probe: Probe {
    if wait.carries(probe) and @holds_a_lock(id) {
      messages.has(:probe_lock(wait.request.resource, probe))
    }
  }
}

// The retry timer is set, or there's nothing to send again.
spec fn Host.will_retry(self) -> Bool {
  @is_retry_set
    or (@unacknowledged_releases.is_empty() and every id: JobId { @wait_of(id) is none })
}

spec fn Host.has_asked_for_retry(self, actions: [Action]) -> Bool {
  actions.has(:set_timer(@retry_period, :retry))
}

// If the job is in its pause, the actions set a timer for the whole of it.
spec fn Host.times_pause(self, id: JobId, actions: [Action]) -> Bool {
  if @jobs.get(id) is some(job) and job.pause is some(pause) {
    actions.has(:set_timer(pause, :pause_done(id)))
  }
}

// Whether each job that was in its pause is just as it was.
spec fn Host.has_kept_pauses(self, before: Host) -> Bool {
  every id: JobId {
    if before.is_pausing(id) { identical(@jobs.get(id), before.jobs.get(id)) }
  }
}

// Whether it has dropped no request and no action since `before`, and has set the timer if need be.
spec fn Host.has_dropped_nothing(self, before: Host, earlier: [Action], actions: [Action]) -> Bool {
  @retry_period == before.retry_period
    and every action in earlier { actions.has(action) }
    and every request: Request { @answers_for(request) or not before.answers_for(request) }
    and (@will_retry() or not before.will_retry())
    and (before.is_retry_set or not @is_retry_set or @has_asked_for_retry(actions))
}

// Whether the host may do this as it runs its jobs and retries, whatever its input was.
spec fn Host.is_routine(self, action: Action) -> Bool {
  match action {
    :send(envelope) => @is_stamped(envelope) and @owes(envelope.message)
    :report(_, event) => event is not :aborted(_)
    :set_timer(_, _) => true
  }
}

spec fn Host.is_question(self, action: Action) -> Bool {
  action is :send(envelope) and envelope.message is :question(_) and @is_stamped(envelope)
}

spec fn Host.adds_only_routine(self, before: [Action], after: [Action]) -> Bool {
  every action in after { before.has(action) or @is_routine(action) }
}

// Whether all that has happened since `before` is that jobs which weren't waiting have run on.
spec fn Host.has_run_on(self, before: Host) -> Bool {
  @id == before.id
    and @clock == before.clock
    and identical(@locks, before.locks)
    and @has_kept_pauses(before)
    and every id: JobId {
      if before.wait_of(id) is not none {
        identical(@jobs.get(id), before.jobs.get(id))
      } else {
        if @wait_of(id) is some(wait) { wait.is_fresh(@clock) }
      }
    }
    and every request: Request {
      (before.holds(request) or not @holds(request))
        and (@has_ended(request) or not before.has_ended(request))
        and (@has_given_up(request) or not before.has_given_up(request))
        and (@owes(:release(request)) or not before.owes(:release(request)))
    }
}

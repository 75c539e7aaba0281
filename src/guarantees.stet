// What a host guarantees of each turn, rule by rule. `Host.handle` claims all of these. In each,
// `before` is the host as it was when it got `input`, and `actions` is its answer.
part of hosts

// Confirming a cycle relies on the clocks: an effect always has a later tick than its cause.
spec fn Host.stamps_messages(self, before: Host, input: Input, actions: [Action]) -> Bool {
  @clock > before.clock
    and (if input is :receive(envelope) { @clock > envelope.sent })
    and every action in actions {
      if action is :send(envelope) { @is_stamped(envelope) }
    }
}

// All that the proofs about many hosts know of one host's turn.
pub spec fn Host.follows_rules(self, before: Host, input: Input, actions: [Action]) -> Bool {
  @id == before.id
    and @has_kept_locks(before, input)
    and @has_kept_waits(before, input)
    and @has_kept_probes(before, input)
    // It grants a lock only to the head of its queue, and releases only what a job has given up. A
    // probe leaves a lock just as it came, and leaves a job only as that job's wait carries it.
    and every action in actions {
      if action is :send(envelope) { @may_send(envelope.message, input) }
    }
}

// A lock changes only by its own rules, so a host never forgets a queue or a late request.
spec fn Host.keeps_queues(self, before: Host, input: Input) -> Bool {
  every resource, was in before.locks {
    @locks.get(resource) is some(lock) and has_kept_queue(lock, was, input)
  }
}

// No request or release is ignored.
spec fn Host.serves_requests(self, before: Host, input: Input, actions: [Action]) -> Bool {
  (if input is :receive(envelope) and envelope.message is :acquire(request) {
    @locks.get(request.resource) is some(lock) and not lock.is_new(request)
  })
    // A lock tells its new holder, and answers every repeat.
    and every request: Request {
      if @has_granted(request) {
        if input.brings(:acquire(request)) or not before.has_granted(request) {
          @sends(:grant(request), actions)
        }
      }
    }
    // A released request is out of the queue, even if it never held the lock, so an aborted job
    // can't be left to block those behind it.
    and if input is :receive(envelope) and envelope.message is :release(request) {
      @locks.get(request.resource) is some(lock)
        and not lock.is_new(request)
        and not lock.queue.has(request)
        and not @has_granted(request)
        and @sends(:released(request), actions)
    }
}

spec fn Host.routes_probes(self, input: Input, actions: [Action]) -> Bool {
  // A job that holds no lock sends no probe, of its own or another's.
  every action in actions {
    if action is :send(envelope) and envelope.message is :probe_lock(resource, probe) {
      any id: JobId { @carries_to(id, resource, probe) and @holds_a_lock(id) }
    }
  }
    // A lock sends each probe on to its holder.
    and if input is :receive(envelope) and envelope.message is :probe_lock(resource, probe) {
      every via: Request {
        if @has_granted(via) and via.resource == resource {
          @sends(:probe_holder(via, probe), actions)
        }
      }
    }
}

// A confirmed probe aborts its job, and no timer, crash, other job's probe or probe from another
// wait ever does.
spec fn aborts_just_the_confirmed(before: Host, input: Input, actions: [Action]) -> Bool {
  every id: JobId {
    reports_abort(actions, id) == before.is_confirmed_by(id, input)
  }
}

// An abort gives up all that the job has asked for so far, and `has_kept_locks` makes that final.
spec fn Host.gives_up_on_abort(self, before: Host, actions: [Action]) -> Bool {
  every id: JobId {
    if reports_abort(actions, id) { @wait_of(id) is none and not @holds_a_lock(id) }
  }
    and every request: Request {
      if reports_abort(actions, request.job) {
        if before.waits_for(request) or before.has_ended(request) { @has_given_up(request) }
      }
    }
}

spec fn Host.pauses_between_runs(self, before: Host, input: Input, actions: [Action]) -> Bool {
  // An aborted job is gone for good, unless it has a next run. Then its pause begins at once. The
  // report says truly which it was.
  every id: JobId {
    if reports_abort(actions, id) {
      @started.has(id)
        and before.jobs.get(id) is some(was)
        and identical(@jobs.get(id), was.next_run())
        and @times_pause(id, actions)
        and every is_final: Bool {
          if actions.has(:report(id, :aborted(is_final))) { is_final == not @is_pausing(id) }
        }
    }
  }
    // Only its timer ends a pause. A crash begins it again in full, and uses up none of the limit.
    and every id: JobId {
      if before.is_pausing(id) and input != :timer(:pause_done(id)) {
        identical(@jobs.get(id), before.jobs.get(id))
          and if input is :restart { @times_pause(id, actions) }
      }
    }
}

spec fn Host.ignores_leftovers(self, before: Host, input: Input, actions: [Action]) -> Bool {
  // An ended wait never comes back, and its probes abort nobody, whatever the job does next.
  @has_kept_ended_waits(before)
    and (if input is :receive(envelope) and envelope.message is :probe_holder(_, probe) {
      if before.has_ended(probe.origin) {
        every id: JobId { not reports_abort(actions, id) }
      }
    })
    // What's left over from an earlier run gives no job a lock, takes none, and aborts nobody.
    and every left_over: Request {
      if before.has_given_up(left_over) and input.is_about(left_over) {
        every id: JobId { not reports_abort(actions, id) }
          and every request: Request { @holds(request) == before.holds(request) }
      }
    }
}

spec fn Host.resends_what_it_owes(self, before: Host, input: Input, actions: [Action]) -> Bool {
  // No request is forgotten before its release is acknowledged, even in a crash.
  every request: Request {
    if before.answers_for(request) { @answers_for(request) or input.brings(:released(request)) }
  }
    // A retry sends all that's owed, apart from the probes of waits that it has heard have ended.
    // So does a restart, apart from any probes.
    and every message: Message {
      if before.owes(message) and not before.knows_is_stale(message) {
        if input is :timer(:retry) or (input is :restart and message is not :probe_lock(_, _)) {
          @sends(message, actions)
        }
      }
    }
    // The timer runs for as long as anything is owed, and is set again once it fires or is
    // canceled.
    and (if before.will_retry() or input is :timer(:retry) | :restart { @will_retry() })
    and if @is_retry_set and (not before.is_retry_set or input is :timer(:retry) | :restart) {
      @has_asked_for_retry(actions)
    }
}

spec fn Host.drops_ended_probes(self, before: Host, input: Input, actions: [Action]) -> Bool {
  // It takes a wait for ended just if a message has said so, and never forgets.
  every wait: Request {
    @news.ended.has(wait) == (before.news.ended.has(wait) or input.tells_end_of(wait))
  }
    // A retry drops each probe that it relays for such a wait, and asks about any other unless it
    // has a recent answer.
    and (if input is :timer(:retry) {
      every origin: Request {
        if @relays_for(origin) {
          not @news.ended.has(origin)
            and (@news.ongoing.has(origin) or @sends(:question(origin), actions))
        }
      }
    })
    // Every question is answered.
    and if input is :receive(envelope) and envelope.message is :question(wait) {
      @sends(:answer(envelope.from, wait, @has_ended(wait)), actions)
    }
}

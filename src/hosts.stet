// The rules that every host follows. A host takes one input at a time and answers with actions. It
// has no ports, doesn't know the time, and learns of other hosts only from their messages.
part guarantees, promises

import ./ids { HostId, JobId, Request, ResourceId }
import ./jobs { Job, Step }
import ./locks { Lock }
import ./messages { Envelope, Message }
import ./news { News }
import ./probes { Probe, Tick, Wait }
import ./reruns { Rerun }

pub type Timer =
  | work_done(JobId)
  | pause_done(JobId)
  | retry
  | echo  // echoes.stet sets and handles this one, so that echoes don't shift the retries.

pub type Input =
  | start(JobId, List<Step>, Rerun?)
  | receive(Envelope)
  | timer(Timer)
  | restart  // The host is back after a crash, which canceled its timers.

pub type Action = send(Envelope) | set_timer(Duration, Timer) | report(JobId, Event)

// What a host tells the operator about one of its jobs.
pub type Event =
  | started
  | started_again(run: Size)
  | waiting(ResourceId)
  | locked(ResourceId)
  | unlocked(ResourceId)
  | finished
  | relayed_probe(origin: JobId)
  | suspected_cycle
  | ignored_stale_probe
  | aborted(is_final: Bool)  // If it isn't final, the job is now in its pause.

// A crash loses only what `restart` resets. The rest stands for what a real host would write to
// disk before it sends anything.
pub type Host {
  pub readonly id: HostId,
  retry_period: Duration,
  pub readonly clock: Tick = 0,
  started: Set<JobId> = Set(),
  jobs: Map<JobId, Job> = Map(),  // Those that have started and not ended.
  // The requests that its jobs wait for, in the order in which they asked. A retry finds its jobs
  // here, so it pays nothing for the others. One whose wait has ended stays until the next retry or
  // restart, which both begin by taking those out.
  asked: List<Request> = [],
  pub readonly locks: Map<ResourceId, Lock> = Map(),
  unacknowledged_releases: Set<Request> = Set(),
  news: News = News(),
  is_retry_set: Bool = false,
}
  claim every id in @started { id.host == @id }
  claim every id, job in @jobs { job.id == id and @started.has(id) }
  claim every _, job in @jobs {
    if job.wait is some(wait) { wait.began <= wait.launched <= @clock }
  }

  claim every _, job in @jobs {
    if job.wait is some(wait) { @asked.has(wait.request) }
  }

  claim every resource, lock in @locks {
    resource.host == @id and every request in lock.queue { request.resource == resource }
  }

  claim every request in @unacknowledged_releases { @has_given_up(request) }

pub fn Host.new(id: HostId, retry_period: Duration) -> Host {
  claim result.will_retry()

  Host { id, retry_period }
}

pub fn Host.handle(edit self, input: Input) -> List<Action> {
  require input is not :start(id, _, _) or (id.host == @id and not @started.has(id))
  require input is not :receive(envelope) or envelope.message.destination() == @id

  // guarantees.stet spells out each of these rules.
  claim @stamps_messages(old self, input, result)
  claim @follows_rules(old self, input, result)

  // Locks and probes.
  claim @keeps_queues(old self, input)
  claim @serves_requests(old self, input, result)
  claim @routes_probes(input, result)

  // Aborts and reruns.
  claim aborts_just_the_confirmed(old self, input, result)
  claim @gives_up_on_abort(old self, result)
  claim @pauses_between_runs(old self, input, result)

  // Messages that are lost or late.
  claim @resends_what_it_owes(old self, input, result)
  claim @ignores_leftovers(old self, input, result)
  claim @drops_ended_probes(old self, input, result)

  if input is :receive(envelope) { @clock = max(@clock, envelope.sent) }
  @clock += 1

  var actions = List<Action>()
  match input {
    :start(id, steps, rerun) => {
      @started.add(id)
      @jobs[id] = Job(id, steps, rerun)
      actions.push(:report(id, :started))
      @run(id, edit actions)
    }
    :receive(envelope) => @receive(envelope.from, envelope.message, edit actions)
    :timer(:work_done(id)) => {
      @jobs[id].finish_work()
      @run(id, edit actions)
    }
    :timer(:pause_done(id)) => {
      @jobs[id].finish_pause()
      actions.push(:report(id, :started_again(@jobs[id].run)))
      @run(id, edit actions)
    }
    :timer(:retry) => @retry(edit actions)
    :timer(:echo) => panic("this timer is for the host's echoes")
    :restart => @restart(edit actions)
  }

  actions
}

fn Host.receive(edit self, from: HostId, message: Message, edit actions: List<Action>) {
  proved require message.destination() == @id

  match message {
    :acquire(request) => if @locks.get_or_insert(request.resource, Lock()).acquire(request) {
      actions.push(@send(:grant(request)))
    }
    :grant(request) => if edit @jobs.get(request.job) is some(job) and job.accept_grant(request) {
      actions.push(:report(request.job, :locked(request.resource)))
      @run(request.job, edit actions)
    }
    :release(request) => {
      // Only an aborted job releases a request that's still in the queue behind the holder.
      if @locks.get(request.resource)?.queue.find(request) is some(at) and at > 0 {
        @recall_from_holder(request.resource, request, edit actions)
      }

      next = @locks.get_or_insert(request.resource, Lock()).release(request)
      if next is some(holder) { actions.push(@send(:grant(holder))) }
      actions.push(@send(:released(request)))
    }
    :released(request) => @unacknowledged_releases.swap_remove(request)
    :probe_lock(resource, probe) => if @locks.get(resource)?.holder() is some(holder) {
      actions.push(@send(:probe_holder(holder, probe)))
    }
    :probe_holder(via, probe) => @receive_probe(via, probe, edit actions)
    :recall_lock(resource, wait) => @recall_from_holder(resource, wait, edit actions)
    :recall_holder(id, wait) => @receive_recall(id, wait, edit actions)
    :question(wait) => actions.push(@send(:answer(from, wait, @is_over(wait))))
    :answer(_, wait, has_ended) => @news.hear(wait, has_ended)
  }
}

fn Host.recall_from_holder(self, resource: ResourceId, wait: Request, edit actions: List<Action>) {
  holder = @locks.get(resource)?.holder() else return
  actions.push(@send(:recall_holder(holder.job, wait)))
}

// A job passes a recall on only as it drops the probe, so a recall can't multiply or go round.
fn Host.receive_recall(edit self, id: JobId, ended: Request, edit actions: List<Action>) {
  @news.hear(ended, true)
  edit job = @jobs.get(id) else return
  if job.wait is some(wait) and wait.relays_for(ended) {
    resource = wait.request.resource
    job.forget_probes_from(Set.of([ended]))
    actions.push(@send(:recall_lock(resource, ended)))
  }
}

fn Host.is_over(self, wait: Request) -> Bool {
  job = @jobs.get(wait.job) else return @started.has(wait.job)
  job.has_moved_past(wait)
}

fn Host.receive_probe(edit self, via: Request, probe: Probe, edit actions: List<Action>) {
  id = via.job
  if probe.origin.job != id and @news.ended.has(probe.origin) { return }

  edit job = @jobs.get(id) else {
    if probe.origin.job == id { actions.push(:report(id, :ignored_stale_probe)) }
    return
  }

  match job.receive_probe(via, probe, @clock) {
    :dropped => {}
    :stale => actions.push(:report(id, :ignored_stale_probe))
    :relayed(next) => {
      actions.push(:report(id, :relayed_probe(next.origin.job)))
      actions.push(@forward(id, next))
    }
    :suspected(next) => {
      actions.push(:report(id, :suspected_cycle))
      actions.push(@forward(id, next))
    }
    :confirmed => {
      actions.push(:report(id, :aborted(is_final: not job.has_next_run())))
      @abort(id, edit actions)
    }
  }
}

fn Host.abort(edit self, id: JobId, edit actions: List<Action>) {
  claim @adds_only_routine(old actions, actions)
  claim @has_dropped_nothing(old self, old actions, actions)
  claim @id == old @id and @clock == old @clock and identical(@locks, old @locks)
  claim identical(@started, old @started) and identical(@news, old @news)
  claim every other: JobId {
    other == id or identical(@jobs.get(other), (old @jobs).get(other))
  }

  claim every request in old @unacknowledged_releases { @unacknowledged_releases.has(request) }
  claim (old @jobs).get(id) is some(was) and identical(@jobs.get(id), was.next_run())
  claim @times_pause(id, actions)

  next_run = @jobs[id].next_run()
  @end(id, edit actions)
  @jobs[id] = next_run else return
  @run(id, edit actions)
}

fn Host.forward(self, id: JobId, probe: Probe) -> Action {
  @send(:probe_lock(@jobs[id].current_wait().request.resource, probe))
}

// Runs the job until it has to wait, has work to do, pauses or ends.
fn Host.run(edit self, id: JobId, edit actions: List<Action>) {
  claim @has_run_on(old self)
  claim @has_dropped_nothing(old self, old actions, actions)
  claim @adds_only_routine(old actions, actions)
  claim if (old self).is_pausing(id) { identical(self, old self) and @times_pause(id, actions) }

  loop {
    invariant if (old self).is_pausing(id) { identical(self, old self) }
    invariant @has_run_on(old self) and @adds_only_routine(old actions, actions)
    invariant @has_dropped_nothing(old self, old actions, actions)

    match @jobs[id].begin_step(@clock) {
      :acquire(request) => {
        @asked.push(request)
        actions.push(:report(id, :waiting(request.resource)))
        actions.push(@send(:acquire(request)))
        return @set_retry(edit actions)
      }
      :release(request) => {
        actions.push(:report(id, :unlocked(request.resource)))
        @release(request, edit actions)
      }
      :work(duration) => return actions.push(:set_timer(duration, :work_done(id)))
      :pause(duration) => return actions.push(:set_timer(duration, :pause_done(id)))
      :finish => {
        actions.push(:report(id, :finished))
        return @end(id, edit actions)
      }
    }
  }
}

fn Host.end(edit self, id: JobId, edit actions: List<Action>) {
  claim @adds_only_routine(old actions, actions)
  claim @has_dropped_nothing(old self, old actions, actions)
  claim @id == old @id and @clock == old @clock and identical(@locks, old @locks)
  claim identical(@started, old @started)
  claim every other: JobId {
    if other == id {
      not @jobs.has(id)
    } else {
      identical(@jobs.get(other), (old @jobs).get(other))
    }
  }

  claim every request in old @unacknowledged_releases { @unacknowledged_releases.has(request) }

  claim (old @jobs).get(id) is some(was) and @releases_up_to(id, was.step)

  job = @jobs.swap_remove(id) else panic("only a job that's under way can end")
  for request in job.held {
    invariant @releases_up_to(id, job.step)

    @release(request, edit actions)
  }

  if job.wait is some(wait) { @release(wait.request, edit actions) }
}

fn Host.release(edit self, request: Request, edit actions: List<Action>) {
  proved require @has_given_up(request)

  @unacknowledged_releases.add(request)
  actions.push(@send(:release(request)))
  @set_retry(edit actions)
}

fn Host.retry(edit self, edit actions: List<Action>) {
  claim every action in actions {
    (old actions).has(action) or @is_question(action) or @is_routine(action)
  }

  @news.count_retry()
  @forget_ended_requests()
  @forget_ended_probes()
  @ask_about_waits(edit actions)
  @resend(edit actions)
}

fn Host.forget_ended_requests(edit self) {
  @asked.retain(request => @jobs.get(request.job) is some(job) and job.waits_for(request))
}

fn Host.forget_ended_probes(edit self) {
  proved require @waits_for_all_asked()

  claim identical(self, Host { ..old self, jobs: @jobs })
  claim every id: JobId {
    if (old @jobs).get(id) is some(was) {
      @jobs.get(id) is some(job) and job.has_forgotten_just(was, @news.ended)
    } else {
      not @jobs.has(id)
    }
  }

  claim every origin: Request { not (@relays_for(origin) and @news.ended.has(origin)) }
  claim @has_kept_pauses(old self)

  for at, asked in @asked {
    invariant identical(self, Host { ..old self, jobs: @jobs }) and @has_kept_pauses(old self)
    invariant every id: JobId {
      if (old @jobs).get(id) is some(was) {
        @jobs.get(id) is some(job)
          and (job.has_forgotten_just(was, @news.ended)
            or (identical(job, was)
              and was.wait is some(wait)
              and not @asked[..at].has(wait.request)))
      } else {
        not @jobs.has(id)
      }
    }

    @jobs[asked.job].forget_probes_from(@news.ended)
  }
}

// Asks about each wait whose probe it relays, unless it has a recent answer. One question does for
// all of its jobs.
fn Host.ask_about_waits(self, edit actions: List<Action>) {
  proved require @waits_for_all_asked()

  claim every action in actions { (old actions).has(action) or @is_question(action) }
  claim every origin: Request {
    if @relays_for(origin) {
      @news.ongoing.has(origin) or @sends(:question(origin), actions)
    }
  }

  for wait in @relayed_waits() {
    if not @news.ongoing.has(wait) { actions.push(@send(:question(wait))) }
  }
}

fn Host.relayed_waits(self) -> Set<Request> {
  proved require @waits_for_all_asked()

  claim every origin: Request {
    if @relays_for(origin) { result.has(origin) }
  }

  var origins = Set<Request>()
  for at, asked in @asked {
    invariant every request in @asked[..at] {
      if @wait_of(request.job) is some(done) {
        every _, probe in done.relayed { origins.has(probe.origin) }
      }
    }

    for _, probe in @jobs[asked.job].current_wait().relayed { origins.add(probe.origin) }
  }

  origins
}

// Sends again all that may have been lost, and keeps the timer going for as long as there's any.
// This is also what first sends a wait's probe, so most short waits never send one.
fn Host.resend(edit self, edit actions: List<Action>) {
  proved require @waits_for_all_asked()

  claim @adds_only_routine(old actions, actions)
  claim every action in old actions { actions.has(action) }
  claim identical(self, Host { ..old self, is_retry_set: @is_retry_set })
  claim every message: Message {
    if @owes(message) { @sends(message, actions) }
  }

  claim @will_retry() and if @is_retry_set { @has_asked_for_retry(actions) }

  messages = @owed_messages()
  prove every id: JobId {
    if @wait_of(id) is some(wait) { messages.has(:acquire(wait.request)) }
  }

  prove every request in @unacknowledged_releases { messages.has(:release(request)) }
  for message in messages { actions.push(@send(message)) }

  @is_retry_set = false
  if not messages.is_empty() { @set_retry(edit actions) }
}

fn Host.owed_messages(self) -> List<Message> {
  proved require @waits_for_all_asked()

  claim every message in result { @owes(message) }
  claim every message: Message {
    if @owes(message) { result.has(message) }
  }

  var messages = List<Message>()
  for request in @unacknowledged_releases { messages.push(:release(request)) }
  for at, asked in @asked {
    invariant every message in messages { @owes(message) }
    invariant every request in @unacknowledged_releases { messages.has(:release(request)) }
    invariant every request in @asked[..at] { @has_all_for(request.job, messages) }

    job = @jobs[asked.job]
    messages.push(:acquire(asked))

    // Nobody can be waiting for a job that holds no lock, so it isn't on a cycle.
    if job.held.is_empty() { continue }
    probes = job.current_wait().probes()
    for done, probe in probes {
      invariant every sent in probes[..done] { messages.has(:probe_lock(asked.resource, sent)) }

      messages.push(:probe_lock(asked.resource, probe))
    }
  }

  messages
}

fn Host.set_retry(edit self, edit actions: List<Action>) {
  if @is_retry_set { return }
  @is_retry_set = true
  actions.push(:set_timer(@retry_period, :retry))
}

// Probes that were passing through are lost, and a job's work or pause begins again in full.
fn Host.restart(edit self, edit actions: List<Action>) {
  claim @adds_only_routine(old actions, actions)
  claim @id == old @id and @clock == old @clock
  claim @has_kept_locks(old self, :restart)
  claim @has_kept_waits(old self, :restart) and @has_kept_ended_waits(old self)
  claim @has_kept_probes(old self, :restart)
  claim @has_kept_pauses(old self)
  claim every id: JobId {
    if (old self).is_pausing(id) { @times_pause(id, actions) }
  }

  claim identical(@locks, old @locks)
  claim every request: Request { @answers_for(request) or not (old self).answers_for(request) }
  claim every message: Message {
    if (old self).owes(message) and message is not :probe_lock(_, _) { @sends(message, actions) }
  }

  claim @will_retry() and if @is_retry_set { @has_asked_for_retry(actions) }

  @forget_ended_requests()
  @forget_relayed_probes()
  @resend(edit actions)
  @resume_work_and_pauses(edit actions)
}

fn Host.forget_relayed_probes(edit self) {
  claim identical(self, Host { ..old self, jobs: @jobs })
  claim every id: JobId {
    if (old @jobs).get(id) is some(was) {
      @jobs.get(id) is some(job) and job.has_only_forgotten_probes(was)
    } else {
      not @jobs.has(id)
    }
  }

  claim @has_kept_pauses(old self)

  for _, edit job in @jobs { job.forget_relayed_probes() }
}

fn Host.resume_work_and_pauses(edit self, edit actions: List<Action>) {
  claim @has_run_on(old self) and @adds_only_routine(old actions, actions)
  claim @has_dropped_nothing(old self, old actions, actions)

  claim every id: JobId {
    if (old self).is_pausing(id) { @times_pause(id, actions) }
  }

  // Jobs whose work ends together ask for their next locks in this order.
  ids = @jobs.keys().sorted_by(id => id.number)
  for done, id in ids {
    invariant every other in ids[..done] {
      if (old self).is_pausing(other) { @times_pause(other, actions) }
    }

    invariant @has_run_on(old self) and @adds_only_routine(old actions, actions)

    if @jobs[id].wait is none { @run(id, edit actions) }
  }
}

fn Host.send(self, message: Message) -> Action {
  :send(Envelope { from: @id, sent: @clock, message })
}

// Hosts whose every message and timer is in a test's hands.
import ./hosts { Event, Host, Input, Timer }
import ./ids { HostId, JobId, Request, ResourceId }
import ./jobs { Step }
import ./messages { Envelope, Message }
import ./reruns { Rerun }

pub const host_count = 3

// Jobs and resources are dealt out to the hosts in turn. A job is older than those that follow it.
pub fn job(number: Size) -> JobId { JobId { number, host: number % host_count } }
pub fn protected(number: Size) -> JobId { JobId { ..job(number), is_protected: true } }
pub fn resource(number: Size) -> ResourceId { ResourceId { number, host: number % host_count } }

pub fn lock(number: Size) -> Step { :lock(resource(number)) }
pub fn unlock(number: Size) -> Step { :unlock(resource(number)) }
pub const work = Step.work(1s)
pub const always_rerun = Rerun { pause: 1s, longest_pause: 1s }

pub data Cluster {
  hosts: List<Host>,
  protected_jobs: List<Size>,
  in_flight: List<Envelope> = [],
  timers: List<(HostId, Timer)> = [],
  events: List<(JobId, Event)> = [],
}

pub fn Cluster.new(protected_jobs: [Size] = []) -> Cluster {
  Cluster { hosts: List.filled_by(host_count, id => Host(id, 1s)), protected_jobs }
}

fn Cluster.id(self, number: Size) -> JobId {
  if @protected_jobs.has(number) { protected(number) } else { job(number) }
}

fn Cluster.give(edit self, host: HostId, input: Input) {
  for action in @hosts[host].handle(input) {
    match action {
      :send(envelope) => @in_flight.push(envelope)
      :set_timer(_, timer) => @timers.push((host, timer))
      :report(id, event) => @events.push((id, event))
    }
  }
}

pub fn Cluster.start(edit self, number: Size, steps: List<Step>, rerun: Rerun? = none) {
  @give(job(number).host, :start(@id(number), steps, rerun))
}

pub fn Cluster.deliver(edit self, envelope: Envelope) {
  @give(envelope.message.destination(), :receive(envelope))
}

// Delivers messages in order until there are none left, and returns those that it held back.
pub fn Cluster.settle_except(edit self, is_held_back: fn(Message) -> Bool) -> List<Envelope> {
  var held_back = List<Envelope>()
  while not @in_flight.is_empty() {
    envelope = @in_flight.remove(0)
    if is_held_back(envelope.message) { held_back.push(envelope) } else { @deliver(envelope) }
  }

  held_back
}

pub fn Cluster.settle(edit self) { _ = @settle_except(_ => false) }

pub fn Cluster.fire(edit self, at: Size) {
  (host, timer) = @timers.remove(at)
  @give(host, :timer(timer))
}

pub fn Cluster.finish_work(edit self, number: Size) {
  @fire(@timers.find((job(number).host, :work_done(@id(number)))) else panic("it isn't working"))
}

pub fn Cluster.finish_pause(edit self, number: Size) {
  @fire(@timers.find((job(number).host, :pause_done(@id(number)))) else panic("it isn't pausing"))
}

// Fires the retry timer of each host that has set one.
pub fn Cluster.retry(edit self) {
  for host in 0..host_count {
    if @timers.find((host, :retry)) is some(at) { @fire(at) }
  }
}

pub fn Cluster.crash_and_restart(edit self, host: HostId) {
  @timers.retain(((owner, _)) => owner != host)
  @give(host, :restart)
}

// Keeps the host busy with inputs that change nothing else, so that its clock runs ahead.
pub fn Cluster.advance_clock(edit self, host: HostId, ticks: Size) {
  unknown = Request { job: JobId { number: 999, host }, resource: resource(0), step: 0 }
  for _ in 0..ticks {
    @deliver(Envelope { from: host, sent: 0, message: :released(unknown) })
  }
}

pub fn Cluster.history(self, number: Size) -> List<Event> {
  @events.filter_map(((id, event)) => if id == @id(number) { event } else { none })
}

// Probes that are stale or passing through may turn up after any event, and don't affect the job.
pub fn Cluster.latest(self, number: Size) -> Event? {
  try @history(number).last_where(event => event is not :ignored_stale_probe | :relayed_probe(_))
}

// Lets retries and messages take their course, while jobs that are working stay at work.
pub fn Cluster.let_probes_run(edit self) {
  for _ in 0..3 {
    @retry()
    @settle()
  }
}

// Runs as many retries as take three seconds by default, and returns the waits whose probes the
// last one sends though their requests are no longer repeated.
pub fn Cluster.outlived_waits(edit self) -> List<Request> {
  for _ in 0..30 {
    @settle()
    @retry()
  }

  messages = @in_flight.map(envelope => envelope.message)
  messages
    .filter_map(message => if message is :probe_lock(_, probe) { probe.origin } else { none })
    .filter(origin => not messages.has(:acquire(origin)))
}

pub fn Cluster.aborted(self) -> List<Size> {
  @events.filter_map(((id, event)) => if event is :aborted(_) { id.number } else { none })
}

// Runs a workload in simulated time. It gives the hosts their inputs, carries out their actions,
// and shows each of their events to the observer.
import ./echoes { EchoingFleet }
import ./hosts { Event, Input, Timer }
import ./ids { HostId, JobId }
import ./messages { Envelope }
import ./network { Network, Traffic }
import ./observer { Edge, Observer, Violation }
import ./workloads { Workload }

pub type Happening = job(JobId, Event) | crashed(HostId) | restarted(HostId)

pub type Fate =
  | not_started
  | working
  | waiting(Edge)
  | pausing
  | finished(at: Duration)
  | aborted(at: Duration)

// The cycle starts with the victim's own wait.
pub data Abort { at: Duration, victim: JobId, cycle: List<Edge> }

pub data Outcome {
  fates: List<Fate>,   // By job number.
  reruns: List<Size>,  // How many have started, by job number.
  aborts: List<Abort>,
  hosts_down: List<HostId>,
  traffic: Traffic,
  cut_off: Duration?,  // The time limit, if that's what ended the run.
}

pub fn Fate.has_ended(self) -> Bool { self is :finished(_) | :aborted(_) }

// The observer caught the hosts breaking a rule, which only a bug in them can cause.
pub data BrokenRule { at: Duration, violation: Violation }

type Occurrence =
  | start(JobId)
  | arrive(Envelope)
  | timer(HostId, crash_count: Size, Timer)
  | crash(HostId)
  | restart(HostId)

// Entries that are due together happen in the order in which they were scheduled.
data Entry { due: Duration, serial: Size, occurrence: Occurrence }

fn is_sooner(a: Entry, b: Entry) -> Bool { (a.due, a.serial) < (b.due, b.serial) }

type Machine {
  outages: Size = 0,  // How many scripted crashes are under way, since they may overlap.
  crash_count: Size = 0,  // A timer from before the latest crash never fires.
  delayed_jobs: List<JobId> = [],  // Those that came due while it was down.
}

fn Machine.is_down(self) -> Bool { @outages > 0 }

fn is_canceled(occurrence: Occurrence, machines: [Machine]) -> Bool {
  occurrence is :timer(host, crash_count, _) and crash_count != machines[host].crash_count
}

type Simulation {
  workload: read Workload,
  fleet: EchoingFleet,
  machines: List<Machine>,
  network: Network,
  observer: Observer = Observer(),
  agenda: Heap<Entry> = Heap(),
  swept_size: Size = 0,  // The agenda's size when canceled timers were last taken out of it.
  next_serial: Size = 0,
  now: Duration = 0s,
  fates: List<Fate>,
  reruns: List<Size>,
  aborts: List<Abort> = [],
  ended_count: Size = 0,
  untold: List<Happening> = [],
  cut_off: Duration? = none,
}
  // The network makes up no message, which is all that the fleet's claims ask of it.
  claim every entry in @agenda.items() { is_genuine(entry.occurrence, @fleet) }

spec fn is_genuine(occurrence: Occurrence, fleet: EchoingFleet) -> Bool {
  if occurrence is :arrive(envelope) { fleet.has_sent(envelope) }
}

// Runs until every job has ended or the time is `until`, and tells `watch` of each thing on the
// way. It can't read a real clock or draw fresh random numbers, so a seed always repeats its run.
pub fn run<E>(
  workload: Workload,
  seed: u64,
  until: Duration,
  watch: fn(Duration, Happening) fails E,
) -> Outcome uses nothing {
  var simulation = Simulation(workload, seed)
  while simulation.advance(until, watch) {}
  simulation.outcome()
}

// Carries out the next entry of the agenda. Returns false if the run is over instead.
fn Simulation.advance<E>(
  edit self,
  until: Duration,
  watch: fn(Duration, Happening) fails E,
) -> Bool {
  if @ended_count == @workload.jobs.size { return false }
  entry = @agenda.pop(is_sooner) else return false

  // The limit is only to blame if it keeps something from happening.
  if entry.due >= until and @would_affect_host(entry.occurrence) {
    @cut_off = until
    return false
  }

  @now = entry.due
  @carry_out(entry.occurrence)
  for happening in replace(edit @untold, []) {
    watch(entry.due, happening)
    if happening is :job(id, event) { @record(id, event) }
  }

  true
}

fn Simulation.new(workload: Workload, seed: u64) -> Simulation {
  var simulation = Simulation {
    workload,
    fleet: EchoingFleet(workload.hosts.size, workload.retry_period),
    machines: List.filled(workload.hosts.size, Machine {}),
    network: Network(workload.conditions, seed),
    fates: List.filled(workload.jobs.size, Fate.not_started),
    reruns: List.filled(workload.jobs.size, 0),
  }

  // Crashes go first, so a host does nothing at the instant when it crashes.
  for crash in workload.crashes { simulation.schedule(crash.period.start, :crash(crash.host)) }
  for crash in workload.crashes {
    if crash.period.end is some(end) { simulation.schedule(end, :restart(crash.host)) }
  }

  for number, job in workload.jobs {
    simulation.schedule(job.start, :start(workload.job_id(number)))
  }

  simulation
}

fn Simulation.schedule(edit self, delay: Duration, occurrence: Occurrence) {
  proved require is_genuine(occurrence, @fleet)

  @agenda.push(Entry { due: @now + delay, serial: @next_serial, occurrence }, is_sooner)
  @next_serial += 1
}

// A host that's down notices nothing but the end of its outage, and no host notices a canceled
// timer.
fn Simulation.would_affect_host(self, occurrence: Occurrence) -> Bool {
  match occurrence {
    :start(id) => not @machines[id.host].is_down()
    :arrive(envelope) => not @machines[envelope.destination()].is_down()
    :timer(_, _, _) => not is_canceled(occurrence, @machines)
    :crash(host) => not @machines[host].is_down()
    :restart(host) => @machines[host].outages == 1
  }
}

fn Simulation.carry_out(edit self, occurrence: Occurrence) {
  proved require is_genuine(occurrence, @fleet)

  affects_host = @would_affect_host(occurrence)
  match occurrence {
    :start(id) => @start(id)
    :arrive(envelope) => if affects_host { @give(envelope.destination(), :receive(envelope)) }
    :timer(host, _, timer) => if affects_host { @give(host, :timer(timer)) }
    :crash(host) => @crash(host)
    :restart(host) => @restart(host)
  }
}

// A host that's already down has no timers to lose, and only has one more outage to wait out.
fn Simulation.crash(edit self, host: HostId) {
  edit machine = @machines[host]
  if not machine.is_down() { @untold.push(:crashed(host)) }
  machine.outages += 1
  machine.crash_count += 1
  @sweep_agenda()
}

// Ends one outage. The host only comes back at the end of its last.
fn Simulation.restart(edit self, host: HostId) {
  @machines[host].outages -= 1
  if @machines[host].is_down() { return }

  @untold.push(:restarted(host))
  @give(host, :restart)
  for id in replace(edit @machines[host].delayed_jobs, []) { @start(id) }
}

// Takes out the timers that crashes have canceled. That reads the whole agenda, so it waits until
// the agenda has doubled, or an idle host's crashes would each pay for a busy one's timers.
fn Simulation.sweep_agenda(edit self) {
  if @agenda.size < 2 * @swept_size { return }
  @agenda.retain(entry => not is_canceled(entry.occurrence, @machines), is_sooner)
  @swept_size = @agenda.size
}

fn Simulation.start(edit self, id: JobId) {
  if @machines[id.host].is_down() { return @machines[id.host].delayed_jobs.push(id) }
  job = @workload.jobs[id.number]
  @give(id.host, :start(id, job.steps, job.rerun))
}

fn Simulation.give(edit self, host: HostId, input: Input) {
  proved require if input is :receive(envelope) { @fleet.has_sent(envelope) }

  for action in @fleet.give(host, input) {
    match action {
      :send(envelope) => @send(envelope)
      :set_timer(delay, timer) => @schedule(delay, :timer(host, @machines[host].crash_count, timer))
      :report(id, event) => @untold.push(:job(id, event))
    }
  }
}

fn Simulation.send(edit self, envelope: Envelope) {
  proved require @fleet.has_sent(envelope)

  for delay in @network.carry(envelope.source(), envelope.destination(), @now) {
    @schedule(delay, :arrive(envelope))
  }
}

fn Simulation.record(edit self, id: JobId, event: Event) {
  @observer.see(id, event) catch violation { fail BrokenRule { at: @now, violation } }
  if event is :started | :started_again(_) { @fates[id.number] = :working }
  if event is :started_again(_) { @reruns[id.number] += 1 }
  if event is :finished { @end(id, :finished(@now)) }
  if event is :aborted(is_final) {
    @aborts.push(Abort { at: @now, victim: id, cycle: @observer.broken_cycles[id] })
    if is_final { @end(id, :aborted(@now)) } else { @fates[id.number] = :pausing }
  }
}

fn Simulation.end(edit self, id: JobId, take fate: Fate) {
  @fates[id.number] = fate
  @ended_count += 1
}

fn Simulation.outcome(self) -> Outcome {
  fates = List.filled_by(@fates.size, number => {
    if @observer.wait_of(@workload.job_id(number)) is some(edge) {
      :waiting(edge)
    } else {
      @fates[number]
    }
  })

  var hosts_down = List<HostId>()
  for id, machine in @machines {
    if machine.is_down() { hosts_down.push(id) }
  }

  Outcome {
    fates,
    reruns: @reruns,
    aborts: @aborts,
    hosts_down,
    traffic: @network.traffic,
    cut_off: @cut_off,
  }
}

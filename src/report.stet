// Puts a run into words for the operator.
import unicode
import ./hosts { Event }
import ./observer { Edge }
import ./simulation { Abort, BrokenRule, Fate, Happening, Outcome }
import ./workloads { Workload }

pub fn describe_outcome(workload: Workload, outcome: Outcome) -> Text uses nothing {
  aborts = outcome.aborts.sorted_by(abort => (abort.at, abort.victim.number))
  var sections = aborts.map(abort => describe_abort(workload, abort))
  sections.push(job_table(workload, outcome))
  sections.push(totals(workload, outcome))
  sections.join("\n")
}

// Only protection can save a job that's younger than the victim, so the report says "unprotected"
// just then. Otherwise the victim is simply the youngest, whether or not any job is protected.
fn passed_over_younger_job(abort: Abort) -> Bool {
  abort.cycle.any(edge => edge.waiter.number > abort.victim.number)
}

fn describe_abort(workload: Workload, abort: Abort) -> Text {
  victim = workload.job_name(abort.victim)
  kind = if passed_over_younger_job(abort) { "unprotected job" } else { "job" }
  var text = "{victim} was aborted at {abort.at}, as the youngest {kind} on this cycle:\n"
  for edge in abort.cycle {
    text += "  {workload.job_name(edge.waiter)} {describe_wait(workload, edge)}\n"
  }

  text
}

fn describe_wait(workload: Workload, edge: Edge) -> Text {
  resource = workload.resource_name(edge.resource)
  holder = edge.holder else return "waits for {resource}, which no job holds"
  "waits for {resource}, held by {workload.job_name(holder)}"
}

fn job_table(workload: Workload, outcome: Outcome) -> Text {
  var rows: List<List<Text>> = [["JOB", "HOST", "START", "OUTCOME"]]
  for number, job in workload.jobs {
    fate = describe_fate(workload, outcome.fates[number], outcome.reruns[number] + 1)
    rows.push([job.name, workload.hosts[job.host], "{job.start}", fate])
  }

  unicode.format_table(rows, [])
}

fn describe_fate(workload: Workload, fate: Fate, latest_run: Int) -> Text {
  on_run = if latest_run > 1 { ", on run {latest_run}" } else { "" }
  match fate {
    :not_started => "not started"
    :working => "still has work to do{on_run}"
    :waiting(edge) => "still {describe_wait(workload, edge)}{on_run}"
    :pausing => "waits to start run {latest_run + 1}"
    :finished(at) => "finished at {at}{on_run}"
    :aborted(at) => "aborted at {at}{on_run}"
  }
}

fn totals(workload: Workload, outcome: Outcome) -> Text {
  finished = outcome.fates.count(fate => fate is :finished(_))
  aborted = outcome.fates.count(fate => fate is :aborted(_))
  unfinished = outcome.fates.count(fate => not fate.has_ended())
  traffic = outcome.traffic
  var text = "Jobs: {finished} finished, {aborted} aborted, {unfinished} unfinished\n"
  if workload.has_rerun_line {
    text += "Reruns: {outcome.reruns.sum()}, at most {outcome.reruns.max() else 0} for one job\n"
  }

  text += "Messages: {traffic.sent} sent, {traffic.lost} lost, {traffic.repeated} repeated\n"
  if not outcome.hosts_down.is_empty() {
    text += "Hosts still down: {outcome.hosts_down.map(id => workload.hosts[id]).join(", ")}\n"
  }

  if outcome.cut_off is some(limit) { text += "Stopped at {limit}, the limit set by --until\n" }
  text
}

pub fn trace_line(workload: Workload, at: Duration, happening: Happening) -> Text uses nothing {
  (host, what) = match happening {
    :job(id, event) => (id.host, "{workload.job_name(id)} {describe_event(workload, event)}")
    :crashed(id) => (id, "crashes")
    :restarted(id) => (id, "restarts")
  }

  "{"{at}".pad_start(8)}  {workload.hosts[host]}: {what}\n"
}

fn describe_event(workload: Workload, event: Event) -> Text {
  match event {
    :started => "starts"
    :started_again(run) => "starts run {run}"
    :waiting(resource) => "asks for {workload.resource_name(resource)}"
    :locked(resource) => "locks {workload.resource_name(resource)}"
    :unlocked(resource) => "unlocks {workload.resource_name(resource)}"
    :finished => "finishes"
    :relayed_probe(origin) => "passes on a probe from {workload.job_name(origin)}"
    :suspected_cycle => "gets its probe back, but it met a newer wait, so sends another"
    :ignored_stale_probe => "ignores its own probe from a wait that has ended"
    :aborted(_) => "gets its probe back with the cycle confirmed, and is aborted"
  }
}

pub fn describe_broken_rule(workload: Workload, broken: BrokenRule) -> Text {
  job = workload.job_name(broken.violation.job)
  "the hosts broke a rule at {broken.at}: {job} {broken.violation.rule.breach}"
}

// Reruns in the simulator: each job gets the pauses and the limit that its line gives.
import random { Rng }
import ./hosts { Event }
import ./ids { JobId }
import ./runs { aborted_in, happenings_in, outcome_of, random_script }
import ./script
import ./simulation { Fate, Happening }
import ./workloads { PlannedJob }

// Job 1 is aborted `times` times, if it's run again that often and within ten seconds.
fn repeated_deadlock(times: Int, lines: Str) -> Text {
  """
    host a: x, y
    job old on a: lock x{", work 10s, lock y, unlock y".repeat(times)}
    job young on a: lock y, lock x
    {lines}
    """
}

// The time from each abort to the start of the next run.
fn pauses_in(text: Str) -> List<Duration> {
  var pauses = List<Duration>(), aborted_at = 0s
  for (at, happening) in happenings_in(text) {
    if happening is :job(_, :aborted(_)) { aborted_at = at }
    if happening is :job(_, :started_again(_)) { pauses.push(at - aborted_at) }
  }

  pauses
}

fn five_pauses(lines: Str) -> List<Duration> { pauses_in(repeated_deadlock(5, lines)) }

// A rerun line, as it's written.
data RerunLine { after_ms: Int, longest_ms: Int?, limit: Int? }

fn random_rerun_line(edit rng: Rng) -> RerunLine {
  after_ms = rng.below(4) * 50
  RerunLine {
    after_ms,
    longest_ms: if rng.chance(0.5) { after_ms + rng.below(1000) } else { none },
    limit: if rng.chance(0.3) { rng.below(3) } else { none },
  }
}

fn RerunLine.items(self) -> Text {
  var items = "after {@after_ms}ms"
  if @longest_ms is some(ms) { items += ", double up to {ms}ms" }
  if @limit is some(limit) { items += ", limit {limit}" }
  items
}

fn RerunLine.pause_after(self, run: Int) -> Duration {
  longest_ms = @longest_ms else return Duration.from_ms(@after_ms)
  Duration.from_ms(min(@after_ms * 2.pow(run - 1), longest_ms))
}

// What a job reports of its steps, in a run that isn't aborted.
fn whole_run(job: PlannedJob) -> List<Event> {
  var events = List<Event>()
  for step in job.steps {
    match step {
      :lock(resource) => events += [:waiting(resource), :locked(resource)]
      :unlock(resource) => events.push(:unlocked(resource))
      :work(_) => {}
    }
  }

  events + [:finished]
}

// Follows one job through all its runs, and returns how many it had and how the last one ended.
fn follow(
  id: JobId,
  job: PlannedJob,
  line: RerunLine,
  happenings: [(Duration, Happening)],
) -> (Int, Fate) {
  var run = 1, events = List<Event>(), pause_began: Duration? = none, fate: Fate? = none
  for (at, happening) in happenings {
    if happening == :restarted(id.host) and pause_began is not none { pause_began = at }
    :job(actor, event) = happening else continue
    if actor != id or event is :ignored_stale_probe { continue }

    expect fate is none and (pause_began is not none) == (event is :started_again(_))
    match event {
      :started_again(number) => {
        expect number == run + 1 and pause_began == at - line.pause_after(run)
        run += 1
        events.clear()
        pause_began = none
      }
      :aborted(is_final) => {
        expect events == whole_run(job).first_items(events.size)
        expect is_final == (line.limit == run - 1)
        if is_final { fate = :aborted(at) } else { pause_began = at }
      }
      :finished => {
        expect events + [event] == whole_run(job)
        fate = :finished(at)
      }
      :waiting(_) | :locked(_) | :unlocked(_) => events.push(event)
      :started | :relayed_probe(_) | :suspected_cycle | :ignored_stale_probe => {}
    }
  }

  (run, fate else panic("the job never ended"))
}

// Returns how many reruns there were.
fn run_random_script_with_reruns(edit rng: Rng) -> Int {
  (general, own) = (random_rerun_line(edit rng), random_rerun_line(edit rng))
  text = "rerun: {general.items()}\n{random_script(edit rng)}rerun j1: {own.items()}"
  workload = script.parse(text)
  seed = u64(rng.below(1000))
  var happenings = List<(Duration, Happening)>()
  outcome = simulation.run(workload, seed, 1h, (at, happening) => happenings.push((at, happening)))
  expect outcome == outcome_of(text, seed)

  for number, job in workload.jobs {
    line = if job.name == "j1" { own } else { general }
    expect (outcome.reruns[number] + 1, outcome.fates[number])
      == follow(workload.job_id(number), job, line, happenings)
  }

  expect outcome.aborts.size == outcome.reruns.sum() + aborted_in(outcome).size
  outcome.reruns.sum()
}

test five_pauses {
  "rerun: after 1s"                                         => [1s, 1s, 1s, 1s, 1s]
  "rerun: after 1s, double up to 5s"                        => [1s, 2s, 4s, 5s, 5s]
  "rerun: after 0ms, double up to 5s"                       => [0s, 0s, 0s, 0s, 0s]
  "rerun: after 1s, double up to 5s\nrerun young: after 2s" => [2s, 2s, 2s, 2s, 2s]
  "rerun: after 1s, limit 0"                                => []
  "rerun: after 1s, limit 3"                                => [1s, 1s, 1s]
  "rerun: after 1s, limit 99999999999999999999"             => [1s, 1s, 1s, 1s, 1s]
  "rerun: after 1s, limit 1\nrerun young: after 2s"         => [2s, 2s, 2s, 2s, 2s]
  // The second pause begins at 20s, and again at 21.5s. The crash doesn't double it.
  "rerun: after 1s, double up to 9s\ncrash a at 21s for 500ms" => [1s, 3500ms, 4s, 8s, 9s]
}

test "a pause stays at its longest, however often it's doubled" {
  pauses = pauses_in(repeated_deadlock(100, "rerun: after 1ms, double up to 1s"))
  expect pauses[10..] == List.filled(90, 1s)
}

test "a job is run again just as its line says, until it finishes or meets its limit" (seed: u64) {
  var rng = random.new(seed)
  _ = run_random_script_with_reruns(edit rng)
}

test "in 2,000 fixed scripts with plenty of reruns, each job is run again just as its line says" {
  set_time_limit(120s)
  var rng = random.new(1), reruns = 0
  for _ in 0..2000 { reruns += run_random_script_with_reruns(edit rng) }
  expect reruns > 2000
}

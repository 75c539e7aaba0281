import ./ids { ResourceId }
import ./observer { Violation }
import ./script
import ./simulation

fn report_on(text: Str) -> Text {
  workload = script.parse(text)
  describe_outcome(workload, simulation.run(workload, 1, 1m, (_, _) => {}))
}

test "aborts are listed in the order in which they happened" {
  lines = report_on("""
    host h: p, q, r, s
    job slow1 on h: lock p, work 1s, lock q
    job slow2 on h: lock q, work 1s, lock p
    job quick1 on h: lock r, work 1ms, lock s
    job quick2 on h: lock s, work 1ms, lock r
    """)
  expect lines.starts_with("quick2 was aborted") and lines.contains("\nslow2 was aborted")
}

test "aborts at the same time are listed from the oldest job, whichever happened first" {
  lines = report_on("""
    host a: p, q
    host b: r, s
    job a1 on a: lock p, work 1ms, lock q
    job b1 on b: lock r, work 1ms, lock s
    job b2 on b: lock s, work 1ms, lock r
    job a2 on a: lock q, work 1ms, lock p
    """)
  expect lines.starts_with("b2 was aborted at 100ms") and lines.contains("a2 was aborted at 100ms")
}

test "protection reorders neither the rows nor aborts at the same time" {
  text = """
    host a: p, q
    host b: r, s
    job a1 on a: lock p, work 1ms, lock q
    job b1 on b: lock r, work 1ms, lock s
    job b2 on b: lock s, work 1ms, lock r
    job a2 on a: lock q, work 1ms, lock p
    """
  host = each("a", "b")
  expect report_on("{text}\nprotect {host}2\nprotect {host}1") == report_on(text)
}

test "a job whose request never arrives waits for no holder" {
  expect report_on("host a: r\nhost b\njob j on b: lock r\nnetwork: loss 100%")
    .contains("still waits for r, which no job holds")
}

test "a broken rule names the job and the time" {
  workload = script.parse("host h\njob j on h")
  violation = Violation { job: workload.job_id(0), rule: :abort_on_cycle }
  expect describe_broken_rule(workload, BrokenRule { at: 2s, violation })
    == "the hosts broke a rule at 2s: j was aborted while it wasn't on a cycle"
}

test "the trace tells an unlock from a lock" {
  workload = script.parse("host h: r\njob j on h")
  event = Event.unlocked(ResourceId { number: 0, host: 0 })
  expect trace_line(workload, 5ms, :job(workload.job_id(0), event)) == "     5ms  h: j unlocks r\n"
}

test "reruns are counted if there's a rerun line, even one that covers no job" {
  expect report_on(each("rerun: after 1s", "host h\njob j on h\nrerun j: after 1s"))
    .contains(" 0 unfinished\nReruns: 0, at most 0 for one job\nMessages: ")
}

const rerun_pair = """
  host a: x, y
  job old on a: lock x, work 10ms, lock y
  job young on a: lock y, work 10ms, lock x, work 1h
  rerun: after 1s
  """

test "a job that's at work on a later run says which" {
  expect report_on(rerun_pair).contains("young  a     0s     still has work to do, on run 2\n")
}

test "a pause on a host that's down for good never ends, and --until isn't blamed" {
  text = report_on("{rerun_pair}\ncrash a at 500ms")
  expect text.contains("young  a     0s     waits to start run 2\n")
  expect text.contains("Jobs: 1 finished, 0 aborted, 1 unfinished\nReruns: 0, at most 0 ")
  expect text.ends_with("Hosts still down: a\n")
}

import ./ids { ResourceId }
import ./observer { Violation }
import ./script
import ./simulation

fn report_on(text: Str) -> Text {
  workload = script.parse(text)
  describe_outcome(workload, simulation.run(workload, 1, 1m, (_, _) => {}))
}

test "aborts are listed in the order in which they happened" {
  lines = report_on("""
    host h: p, q, r, s
    job slow1 on h: lock p, work 1s, lock q
    job slow2 on h: lock q, work 1s, lock p
    job quick1 on h: lock r, work 1ms, lock s
    job quick2 on h: lock s, work 1ms, lock r
    """)
  expect lines.starts_with("quick2 was aborted") and lines.contains("\nslow2 was aborted")
}

test "aborts at the same time are listed from the oldest job, whichever happened first" {
  lines = report_on("""
    host a: p, q
    host b: r, s
    job a1 on a: lock p, work 1ms, lock q
    job b1 on b: lock r, work 1ms, lock s
    job b2 on b: lock s, work 1ms, lock r
    job a2 on a: lock q, work 1ms, lock p
    """)
  expect lines.starts_with("b2 was aborted at 100ms") and lines.contains("a2 was aborted at 100ms")
}

test "a job whose request never arrives waits for no holder" {
  expect report_on("host a: r\nhost b\njob j on b: lock r\nnetwork: loss 100%")
    .contains("still waits for r, which no job holds")
}

test "a broken rule names the job and the time" {
  workload = script.parse("host h\njob j on h")
  violation = Violation { job: workload.job_id(0), rule: :abort_on_cycle }
  expect describe_broken_rule(workload, BrokenRule { at: 2s, violation })
    == "the hosts broke a rule at 2s: j was aborted while it wasn't on a cycle"
}

test "the trace tells an unlock from a lock" {
  workload = script.parse("host h: r\njob j on h")
  event = Event.unlocked(ResourceId { number: 0, host: 0 })
  expect trace_line(workload, 5ms, :job(workload.job_id(0), event)) == "     5ms  h: j unlocks r\n"
}
